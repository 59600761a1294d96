// Writes logs as other programs might, and checks that the reader finds the same inputs.
import random { Rng }
import ./log { MatchLog, Packet, Rate }
import ./reader { read_log }

// Most of these mean something else in another part of a log.
const words: List<Text> = ["Ana", "Buttons", "tick", "rate", "lost", "#1", "7", "é"]

fn draw_packets(edit rng: Rng) -> List<Packet> {
  var names = copy words
  List.filled_by(3, tick => {
    rng.shuffle(edit names)
    arrival_us = if rng.chance(0.2) { none } else { some(1000 * rng.below(99)) }
    Packet { tick, from: names[0], to: names[1], buttons: names[2], arrival_us }
  })
}

// A header, and then a row for each packet. The columns are in any order, and one is extra. Each
// note in that one has up to `most_commas` commas.
fn draw_rows(edit rng: Rng, packets: [Packet], most_commas: Int = 0) -> List<List<Text>> {
  var rows: List<List<Text>> = [["tick", "from", "to", "buttons", "arrival_ms", "note"]]
  for packet in packets {
    arrival = packet.arrival_us.map(us => "{us / 1000}") else "lost"
    note =
      List.filled_by(1 + rng.below(most_commas + 1), _ => words[rng.below(words.size)]).join(", ")
    rows.push(["{packet.tick}", packet.from, packet.to, packet.buttons, arrival, note])
  }

  var order: List<Int> = [0, 1, 2, 3, 4, 5]
  rng.shuffle(edit order)
  rows.map(row => order.map(column => row[column]))
}

test "every input is read, unless one looks like a comment and the log is refused" (seed: Int) {
  var rng = random.new(seed)
  packets = draw_packets(edit rng)
  (separator, most_commas) = each((",", 0), ("\t", 0), ("\t", 4), (" ", 0))
  lines = draw_rows(edit rng, packets, most_commas: most_commas).map(row => row.join(separator))
  text = lines.join("\n") + "\n# {lines[1]}\n#A note\n#"
  if lines.find_where(line => line.starts_with("#")) is some(index) {
    expect line_refused(text) == index + 1
  } else {
    expect read_log(text).packets == packets
  }
}

test "quotes and padding around any fields change nothing" (seed: Int) {
  var rng = random.new(seed)
  packets = draw_packets(edit rng)
  (separator, most_commas) = each((",", 0), ("\t", 0), ("\t", 4), (" ", 0))
  rows = draw_rows(edit rng, packets, most_commas: most_commas)
  lines = rows.map(row => row.map(field => dressed(edit rng, field)).join(separator))
  expect read_log(lines.join("\r\n")).packets == packets
}

test "a rate is read from one cell or two, however many empty ones follow it" (
  rate: Rate,
  seed: Int,
) {
  var rng = random.new(seed)
  separator = each(",", "\t")
  var cells: List<Text> = if each(true, false) { ["rate", "{rate}"] } else { ["rate {rate}", ""] }
  cells.grow_by(rng.below(8), "")
  line = cells.map(cell => dressed(edit rng, cell)).join(separator)
  expect read_log("{line}\n0 Bo Ana A 40").rate == rate
}

test "tabs that only line up a log's commas change nothing" (seed: Int) {
  var rng = random.new(seed)
  packets = draw_packets(edit rng)
  var text = "rate,30" + "\t".repeat(rng.below(7))
  for row in draw_rows(edit rng, packets) {
    text.add("\n" + row.map(field => `"` + field + `"` + "\t".repeat(rng.below(2))).join(","))
  }

  expect read_log(text) == MatchLog { rate: 30, packets }
}

test "every line is read and counted, however each one ends" (seed: Int) {
  var rng = random.new(seed)
  packets = draw_packets(edit rng)
  endings = ["\n", "\r\n", "\r"]
  var text = ""
  for row in draw_rows(edit rng, packets) {
    line = row.map(field => dressed(edit rng, field)).join(",")
    text.add("# A note{endings[rng.below(3)]}{line}{endings[rng.below(3)]}")
  }

  expect read_log(text).packets == packets
  expect line_refused(text + "oops") == 9
}

test "logs that are joined keep their inputs, whatever the layout of each" (seed: Int) {
  var rng = random.new(seed)
  packets = draw_packets(edit rng)
  var lines = List<Text>()
  for packet in packets {
    separator = [",", "\t", " "][rng.below(3)]
    for row in draw_rows(edit rng, [packet]) {
      lines.push(row.map(field => dressed(edit rng, field)).join(separator))
    }
  }

  expect read_log(lines.join("\n")).packets == packets
}

fn dressed(edit rng: Rng, field: Str) -> Text {
  quote = if field.starts_with("#") or rng.chance(0.5) { `"` } else { "" }
  pads = ["", " ", "\u{a0}"]
  "{pads[rng.below(3)]}{quote}{field}{quote}{pads[rng.below(3)]}"
}

test "a mask is nothing held just if all its bits are clear" (bits: List<Bool>) {
  mask = each("", "0x", "0X") + "0" + bits.map(bit => if bit { "1" } else { "0" }).join("")
  expect read_log("0 Ana Bo {mask} 0").packets[0].buttons == if bits.has(true) { mask } else { "" }
}

test "a downloaded log keeps any commas, tabs and quotes in its text" (picks: List<u8>) {
  marks = [",", "\t", `"`, " ", "#"]
  text = each("a", `"`) + picks.map(pick => marks[pick % 5]).join("") + each("z", `"`)
  packet = Packet { tick: 0, from: text, to: "Bo", buttons: text, arrival_us: none }
  written = MatchLog { packets: [packet] }
  expect read_log(written.to_text()) == written
}

fn line_refused(text: Str) -> Size? {
  _ = read_log(text) catch problem { return problem.line }
  none
}

// No-break, thin and ideographic spaces are among these, and the mark that starts a joined file.
const spaces: List<Text> = [" ", "  ", "\u{a0}", "\u{202f}", "\u{2009}", "\u{3000}", "\u{feff}"]

fn draw_spelling(edit rng: Rng) -> Text {
  inside = spaces + [`"`, `""`, "\\", "é"]
  "a"
    + List.filled_by(rng.below(4), _ => inside[rng.below(inside.size)]).join("")
    + ["z", `"`][rng.below(2)]
}

test "a name or button reads as it's written, quoted or not, whatever else is on its line" (
  seed: Int,
) {
  var rng = random.new(seed)
  (from, buttons) = (draw_spelling(edit rng), draw_spelling(edit rng))
  var text = "from,tick,to,buttons,arrival_ms,note\n", packets = List<Packet>()
  for tick in 0..6 {
    separator = [",", "\t", " "][rng.below(3)]
    var fields = List<Text>()
    for field in [from, "{tick}", "Ana", buttons, "lost", draw_spelling(edit rng)] {
      is_split = separator == " " and spaces.any(space => field.contains(space))
      cell = if is_split or rng.chance(0.2) { `"` + field.replace(`"`, `""`) + `"` } else { field }
      pads =
        List.filled_by(2, _ => if rng.chance(0.7) { "" } else { spaces[rng.below(spaces.size)] })
      fields.push("{pads[0]}{cell}{pads[1]}")
    }

    text.add(fields.join(separator) + "\n")
    packets.push(Packet { tick, from, to: "Ana", buttons, arrival_us: none })
  }

  expect read_log(text).packets == packets
}
