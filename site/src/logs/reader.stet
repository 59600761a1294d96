// Reads a log from text, or says which line is at fault. README.md describes the format.
import unicode
import ./checks { check_copies_agree, check_length, check_players }
import ./log { MatchLog, Packet, Rate }
import ./problem { Problem }
import ./values { read_arrival, read_buttons, read_rate, read_tick }

// Where each field is in a line. A header can change that.
type Columns {
  tick: Size = 0,
  from: Size = 1,
  to: Size = 2,
  buttons: Size = 3,
  arrival: Size = 4,
  count: Size = 5,
}

pub fn read_log(text: Str) -> MatchLog fails Problem {
  // The proof that duplicates change nothing relies on this.
  claim if succeeds { result.copies_agree() }

  var packets = List<Packet>(), lines = List<Size>()
  var rate: Rate? = none
  var columns = Columns {}
  for index, content in lines_of(text) {
    line = index + 1
    if unicode.trim(content).is_empty() or is_comment(content, columns, line) { continue }
    fields = split_line(content, columns)
      else fail Problem { line, message: "A field that starts with a quote has to end with one." }
    if is_blank_row(fields) { continue }
    if rate_field(fields) is some(field) {
      rate = read_rate(field, rate, line)
    } else if is_header(fields, columns) {
      columns = read_header(fields, line)
    } else {
      packets.push(read_packet(fields, columns, line))
      lines.push(line)
    }
  }

  found = MatchLog { rate: rate else 60, packets }
  check_players(found, lines)
  check_length(found, lines)
  check_copies_agree(found, lines)
  found
}

// A lone CR ends a line too, as in some exports from a Mac.
pub fn lines_of(text: Str) -> List<Str> {
  if not text.has('\r') { return text.lines() }
  text.lines().flat_map(line => line.split('\r').list())
}

// If names come first, a line that starts "#1" may be that player's, or be commented out. A wrong
// guess would lose an input or invent a player, so this fails instead.
fn is_comment(content: Str, columns: Columns, line: Size) -> Bool {
  rest = unicode.trim(content).strip_prefix("#") else return false
  if rest.starts_with(" ") { return true }
  if split_line(content, columns) is some(fields) and looks_like_input(fields, columns) {
    fail Problem {
      line,
      message: "This could be a comment or an input. Put a space after a comment's “#”, "
        + "or make the tick the first column.",
    }
  }

  true
}

// A spreadsheet writes one as its separators alone.
fn is_blank_row(fields: [Text]) -> Bool { fields.all(field => field.is_empty()) }

// The number, if this line gives the rate. A spreadsheet pads the line with empty fields, and may
// have both of its words in the first.
fn rate_field(fields: [Text]) -> Text? {
  if fields.size < 2 or fields[2..].any(field => not field.is_empty()) { return none }
  if fields[0].equals_no_case_ascii("rate") { return fields[1] }
  [name, number] = unicode.words(fields[0]) else return none
  if name.equals_no_case_ascii("rate") and fields[1].is_empty() { Text(number) } else { none }
}

fn is_header(fields: [Text], columns: Columns) -> Bool {
  fields.any(field => field.equals_no_case_ascii("buttons"))
    and not looks_like_input(fields, columns)
}

fn looks_like_input(fields: [Text], columns: Columns) -> Bool {
  fields.size == columns.count and fields[columns.tick].to_int() is not none
}

// An input is read at its tabs if only they give it the right number of fields, as when a note
// between tabs has a comma.
fn split_line(content: Str, columns: Columns) -> List<Text>? {
  usual = split_fields(content)
  if usual?.size == columns.count { return usual }
  at_tabs = split_at(content, '\t') else return usual
  if at_tabs.size != columns.count { return usual }
  if looks_like_input(at_tabs, columns) { return at_tabs }

  // Either its tick is mistaken, or the tabs only line up the commas of a line that's no input.
  if usual is some(fields)
      and (is_blank_row(fields) or rate_field(fields) is not none or is_header(fields, columns)) {
    return usual
  }

  at_tabs
}

// Returns none if the line's quotes don't pair up.
fn split_fields(content: Str) -> List<Text>? {
  if content.has(',') { return split_at(content, ',') }
  if content.has('\t') { return split_at(content, '\t') }
  if content.has('"') { return split_quoted(content, ' ') }
  unicode.words(content).map(word => Text(word))
}

fn split_at(content: Str, separator: Ascii) -> List<Text>? {
  if content.has('"') { return split_quoted(content, separator) }
  content.split(separator).list().map(field => Text(unicode.trim(field)))
}

// Any kind of space may pad a field's quotes, and those inside it have to stay as they are. The
// CSV library allows only plain ones around quotes, so it can't be used here.
fn split_quoted(content: Str, separator: Ascii) -> List<Text>? {
  var fields = List<Text>(), rest = content
  loop {
    if separator == ' ' { rest = unicode.trim(rest) }
    var (field, next) = cut_field(rest, separator)
    if unicode.trim(field).starts_with(`"`) {
      (inside, after) = try cut_quoted(try rest.cut('"').1)
      fields.push(unicode.trim(inside))
      (field, next) = cut_field(after, separator)
      if not unicode.trim(field).is_empty() { return none }
    } else {
      fields.push(unicode.trim(field))
    }

    rest = next else return fields
  }
}

// If the separator is a space, any that `unicode.words` splits at will do.
fn cut_field(text: Str, separator: Ascii) -> (Str, Str?) {
  if separator != ' ' { return text.cut(separator) }
  var rest = text
  loop {
    before = text[..text.size - rest.size]
    letter = rest.next_char() else return (text, none)
    if letter.is_space() or letter == '\u{feff}' { return (before, rest) }
  }
}

// Cuts what follows an opening quote at the closing one. A doubled quote stands for itself.
fn cut_quoted(text: Str) -> (Text, Str)? {
  var inside = "", rest = text
  loop {
    (part, some(after)) = rest.cut('"') else return none
    inside.add(part)
    rest = after.strip_prefix(`"`) else return (inside, after)
    inside.push('"')
  }
}

fn read_header(fields: [Text], line: Size) -> Columns {
  Columns {
    tick: find_column(fields, "tick", line),
    from: find_column(fields, "from", line),
    to: find_column(fields, "to", line),
    buttons: find_column(fields, "buttons", line),
    arrival: find_column(fields, "arrival_ms", line),
    count: fields.size,
  }
}

fn find_column(fields: [Text], name: Str, line: Size) -> Size {
  fields.find_where(field => field.equals_no_case_ascii(name))
    else fail Problem { line, message: "The header has no “{name}” column." }
}

fn read_packet(fields: [Text], columns: Columns, line: Size) -> Packet {
  if fields.size != columns.count {
    fail Problem {
      line,
      message: "Expected {columns.count.with_commas()} fields, but found {fields.size.with_commas()}.",
    }
  }

  (from, to) = (fields[columns.from], fields[columns.to])
  if from.is_empty() or to.is_empty() {
    fail Problem { line, message: "A player's name is missing." }
  }

  Packet {
    tick: read_tick(fields[columns.tick], line),
    from,
    to,
    buttons: read_buttons(fields[columns.buttons]),
    arrival_us: read_arrival(fields[columns.arrival], line),
  }
}
