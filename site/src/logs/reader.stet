// Reads a log from text, or says which line is at fault. README.md describes the format.
import unicode
import ./checks { check_copies_agree, check_length, check_players }
import ./cutting { fields_of, lines_of, usual_separator }
import ./log { MatchLog, Packet, Rate }
import ./problem { Problem }
import ./values { read_arrival, read_buttons, read_rate, read_tick }

// Where each field is in a line. A header can change that.
type Columns {
  tick: Size = 0,
  from: Size = 1,
  to: Size = 2,
  buttons: Size = 3,
  arrival: Size = 4,
  count: Size = 5,
}

// What a line turns out to be. An input's fields have yet to be counted and read.
type LineKind =
  | skipped
  | rate(field: Text)
  | header(fields: List<Text>)
  | input(fields: List<Text>)
  | unpaired_quote
  | comment_or_input

pub fn read_log(text: Str) -> MatchLog fails Problem {
  // The proof that duplicates change nothing relies on this.
  claim if succeeds { result.copies_agree() }

  var packets = List<Packet>(), lines = List<Size>()
  var rate: Rate? = none
  var columns = Columns {}
  for index, content in lines_of(text) {
    line = index + 1
    match kind_of_line(content, columns) {
      :skipped => continue
      :rate(field) => rate = read_rate(field, rate, line)
      :header(fields) => columns = read_header(fields, line)
      :input(fields) => {
        packets.push(read_packet(fields, columns, line))
        lines.push(line)
      }
      :unpaired_quote => fail Problem {
        line,
        message: "A field that starts with a quote has to end with one.",
      }
      :comment_or_input => fail Problem {
        line,
        message: "This could be a comment or an input. Put a space after a comment's “#”, "
          + "or make the tick the first column.",
      }
    }
  }

  found = MatchLog { rate: rate else 60, packets }
  check_players(found, lines)
  check_length(found, lines)
  check_copies_agree(found, lines)
  found
}

fn kind_of_line(content: Str, columns: Columns) -> LineKind {
  trimmed = unicode.trim(content)
  if trimmed.is_empty() or trimmed.starts_with("# ") { return :skipped }
  kind = kind_at_best_separator(content, columns)
  if not trimmed.starts_with("#") { return kind }

  // If names come first, a line that starts "#1" may be that player's, or be commented out. A wrong
  // guess would lose an input or invent a player.
  if kind is :input(fields) and looks_like_input(fields, columns) {
    :comment_or_input
  } else {
    :skipped
  }
}

// An input is read at its tabs if only they give it the right number of fields, as when a note
// between tabs has a comma.
fn kind_at_best_separator(content: Str, columns: Columns) -> LineKind {
  usual = fields_of(content, usual_separator(content))
  at_tabs = if usual?.size == columns.count { none } else { fields_of(content, :tab) }
  if at_tabs is some(fields) and fields.size == columns.count {
    if looks_like_input(fields, columns) { return :input(fields) }

    // Either its tick is mistaken, or the tabs only line up the commas of a line that's no input.
    kind = kind_of_fields(usual, columns)
    return if kind is :input(_) | :unpaired_quote { kind_of_fields(fields, columns) } else { kind }
  }

  kind_of_fields(usual, columns)
}

fn kind_of_fields(take found: List<Text>?, columns: Columns) -> LineKind {
  fields = found else return :unpaired_quote

  // A spreadsheet writes a blank row as its separators alone.
  if fields.all(field => field.is_empty()) { return :skipped }
  if rate_field(fields) is some(field) { return :rate(field) }
  if is_header(fields, columns) { :header(fields) } else { :input(fields) }
}

// The number, if this line gives the rate. A spreadsheet pads the line with empty fields, and may
// have both of its words in the first.
fn rate_field(fields: [Text]) -> Text? {
  if fields.size < 2 or fields[2..].any(field => not field.is_empty()) { return none }
  if fields[0].equals_no_case_ascii("rate") { return fields[1] }
  [name, number] = unicode.words(fields[0]) else return none
  if name.equals_no_case_ascii("rate") and fields[1].is_empty() { Text(number) } else { none }
}

fn is_header(fields: [Text], columns: Columns) -> Bool {
  fields.any(field => field.equals_no_case_ascii("buttons"))
    and not looks_like_input(fields, columns)
}

fn looks_like_input(fields: [Text], columns: Columns) -> Bool {
  fields.size == columns.count and fields[columns.tick].to_int() is not none
}

fn read_header(fields: [Text], line: Size) -> Columns {
  Columns {
    tick: find_column(fields, "tick", line),
    from: find_column(fields, "from", line),
    to: find_column(fields, "to", line),
    buttons: find_column(fields, "buttons", line),
    arrival: find_column(fields, "arrival_ms", line),
    count: fields.size,
  }
}

fn find_column(fields: [Text], name: Str, line: Size) -> Size {
  fields.find_where(field => field.equals_no_case_ascii(name))
    else fail Problem { line, message: "The header has no “{name}” column." }
}

fn read_packet(fields: [Text], columns: Columns, line: Size) -> Packet {
  if fields.size != columns.count {
    fail Problem {
      line,
      message: "Expected {columns.count.with_commas()} fields, but found {fields.size.with_commas()}.",
    }
  }

  (from, to) = (fields[columns.from], fields[columns.to])
  if from.is_empty() or to.is_empty() {
    fail Problem { line, message: "A player's name is missing." }
  }

  Packet {
    tick: read_tick(fields[columns.tick], line),
    from,
    to,
    buttons: read_buttons(fields[columns.buttons]),
    arrival_us: read_arrival(fields[columns.arrival], line),
  }
}
