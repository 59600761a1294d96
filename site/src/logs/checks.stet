// The checks that need the whole log. `lines` has the line that each packet was read from.
import ./log { MatchLog, arrival_tick, max_players, max_ticks }
import ./problem { Problem }

pub fn check_players(found: MatchLog, lines: [Size]) {
  var names = Set<Text>()
  for i, packet in found.packets {
    names.add(packet.from)
    names.add(packet.to)
    if names.size > max_players {
      fail Problem { line: lines[i], message: "A match can have up to {max_players} players." }
    }
  }

  if found.packets.all(packet => packet.from == packet.to) {
    fail Problem { line: none, message: "The log has no input from one player to another." }
  }
}

pub fn check_length(found: MatchLog, lines: [Size]) {
  limit = found.first_tick() + max_ticks
  var in_time = Set<(Size, Text, Text)>()
  for packet in found.packets {
    if packet.arrival_us is some(time) and arrival_tick(time, found.rate) < limit {
      in_time.add((packet.tick, packet.from, packet.to))
    }
  }

  for i, packet in found.packets {
    // A duplicate changes nothing, so it may arrive past the limit if another copy didn't.
    is_overdue =
      packet.arrival_us is not none and not in_time.has((packet.tick, packet.from, packet.to))
    if packet.tick >= limit or is_overdue {
      fail Problem {
        line: lines[i],
        message: "A log can cover up to {max_ticks.with_commas()} ticks, and this is past that.",
      }
    }
  }
}

// A player holds one set of buttons on a tick. If two lines disagree about that, the second isn't a
// duplicate, and there's no telling which of them is right.
pub fn check_copies_agree(found: MatchLog, lines: [Size]) {
  claim succeeds == found.copies_agree()

  var first_copy = Map<(Text, Size), Size>()
  for i, packet in found.packets {
    invariant every input, index in first_copy {
      index < i and (found.packets[index].from, found.packets[index].tick) == input
    }

    invariant every earlier in found.packets[..i] {
      first_copy.get((earlier.from, earlier.tick)) is some(index)
        and found.packets[index].buttons == earlier.buttons
    }

    first = first_copy.get_or_insert((packet.from, packet.tick), i)
    if found.packets[first].buttons != packet.buttons {
      fail Problem {
        line: lines[i],
        message: "Line {lines[first]} gives {packet.from} other buttons for tick {packet.tick}.",
      }
    }
  }
}
