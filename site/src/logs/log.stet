// A log is the raw record of a match: who sent which input to whom, and when it got there.
import csv
import ../rules/feed { Buttons, written }

pub const max_players = 8
pub const max_ticks = 108_000  // That's half an hour at 60 ticks a second.

// Ticks in a second.
pub type Rate = Int where 1 <= it <= 1000

// `arrival_us` is in microseconds since the receiver ran tick 0, and is none if the packet was
// lost.
pub data Packet { tick: Size, from: Text, to: Text, buttons: Buttons, arrival_us: Int? }

pub data MatchLog { rate: Rate = 60, packets: List<Packet> = [] }

// Everyone that the log names, in alphabetical order, so that the order of its lines doesn't
// matter.
pub fn MatchLog.players(self) -> List<Text> {
  claim @has_players(result)

  var names = List<Text>()
  for packet in @packets {
    invariant every later in 0..names.size {
      every earlier in 0..later { names[earlier] != names[later] }
    }

    if not names.has(packet.from) { names.push(packet.from) }
    if not names.has(packet.to) { names.push(packet.to) }
  }

  names.sorted()
}

pub spec fn MatchLog.has_players(self, names: [Text]) -> Bool {
  (every name: Text {
    names.has(name) == any packet in @packets { packet.from == name or packet.to == name }
  })
    and every later in 0..names.size {
      every earlier in 0..later { names[earlier] < names[later] }
    }
}

// A log may be an excerpt from the middle of a match.
pub fn MatchLog.first_tick(self) -> Size {
  claim every packet in @packets { result <= packet.tick }
  claim if @packets.is_empty() {
    result == 0
  } else {
    any packet in @packets { packet.tick == result }
  }

  @packets.map(packet => packet.tick).min() else 0
}

// The tick after the last one that has a line.
pub fn MatchLog.end_tick(self) -> Int {
  claim every packet in @packets { packet.tick < result }
  claim if @packets.is_empty() {
    result == 0
  } else {
    any packet in @packets { packet.tick + 1 == result }
  }

  @packets.map(packet => packet.tick + 1).max() else 0
}

// Whether all the lines about a player's tick give the same buttons.
pub spec fn MatchLog.copies_agree(self) -> Bool {
  every a in @packets {
    every b in @packets {
      if (a.from, a.tick) == (b.from, b.tick) { a.buttons == b.buttons }
    }
  }
}

// A machine reads the network just before each tick. So this is the first tick that starts at or
// after the arrival.
pub fn arrival_tick(arrival_us: Int, rate: Rate) -> Int {
  claim (result - 1) * 1_000_000 < arrival_us * rate <= result * 1_000_000

  (arrival_us * rate).ceil_div(1_000_000)
}

pub fn MatchLog.to_text(self) -> Text {
  var text = "rate {@rate}\ntick,from,to,buttons,arrival_ms\n"
  for packet in @packets {
    buttons = written(packet.buttons)
    arrival = packet.arrival_us.map(us => (F64(us) / 1000.0).to_fixed(3)) else "lost"
    row = ["{packet.tick}", packet.from, packet.to, buttons, arrival]
    csv.add_exact_row(edit text, row, ',', line_ending: :lf)
  }

  text
}
