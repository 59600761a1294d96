// Writes logs as other programs might, and checks that the reader finds the same inputs.
import random { Rng }
import ./log { Packet }
import ./reader { Problem, read_log }

// Most of these mean something else in another part of a log.
const words: List<Text> = ["Ana", "Buttons", "tick", "rate", "lost", "#1", "7", "é"]

fn draw_packets(edit rng: Rng) -> List<Packet> {
  var names = copy words
  List.filled_by(3, tick => {
    rng.shuffle(edit names)
    arrival_us = if rng.chance(0.2) { none } else { some(1000 * rng.below(99)) }
    Packet { tick, from: names[0], to: names[1], buttons: names[2], arrival_us }
  })
}

// A header, and then a row for each packet. The columns are in any order, and one is extra.
fn draw_rows(edit rng: Rng, packets: [Packet]) -> List<List<Text>> {
  var rows: List<List<Text>> = [["tick", "from", "to", "buttons", "arrival_ms", "note"]]
  for packet in packets {
    arrival = packet.arrival_us.map(us => "{us / 1000}") else "lost"
    note = words[rng.below(words.size)]
    rows.push(["{packet.tick}", packet.from, packet.to, packet.buttons, arrival, note])
  }

  var order: List<Int> = [0, 1, 2, 3, 4, 5]
  rng.shuffle(edit order)
  rows.map(row => order.map(column => row[column]))
}

test "every input is read, unless one looks like a comment and the log is refused" (seed: Int) {
  var rng = random.new(seed)
  packets = draw_packets(edit rng)
  separator = each(",", "\t", " ")
  lines = draw_rows(edit rng, packets).map(row => row.join(separator))
  text = lines.join("\n") + "\n# {lines[1]}\n#A note\n#"
  if lines.find_where(line => line.starts_with("#")) is some(index) {
    expect line_refused(text) == index + 1
  } else {
    expect read_log(text).packets == packets
  }
}

fn line_refused(text: Str) -> Size? {
  _ = read_log(text) catch problem { return problem.line }
  none
}
