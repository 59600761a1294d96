// What one machine knows, and what it's guessing, as it runs one tick.
import ./feed { Buttons, believed, has_arrived }
import ./machine { Machine, Remote }
import ./rewinds { Rewind }

pub data Snapshot {
  rewind: Rewind?,
  surprises: List<Surprise>,  // The earliest comes first.
  late_and_right: Int,        // How many late inputs have just arrived, and match their guesses.
  confirmed: Size,
  waiting_for: List<Size>,  // The players who hold up the first tick that's not confirmed.
}

// An input that has just arrived, and differs from its guess.
pub data Surprise { player: Size, tick: Size, guess: Buttons, real: Buttons }

pub fn snapshot_of(machine: Machine, now: Size) -> Snapshot {
  var surprises = List<Surprise>(), late_and_right = 0
  for remote in machine.remotes {
    for tick, item in remote.feed {
      input = item else continue
      if input.arrival != now { continue }
      if remote.verdicts[tick] == :guessed_right { late_and_right += 1 }
      if remote.verdicts[tick] is :guessed_wrong(guess) {
        surprises.push(Surprise { player: remote.player, tick, guess, real: input.buttons })
      }
    }
  }

  confirmed = machine.confirmed(now)
  Snapshot {
    rewind: machine.rewinds.first_where(rewind => rewind.at == now),
    surprises: surprises.sorted_by(surprise => surprise.tick),
    late_and_right,
    confirmed,
    waiting_for: if confirmed > now { [] } else { not_heard_from(machine, confirmed, now) },
  }
}

fn not_heard_from(machine: Machine, tick: Size, now: Size) -> List<Size> {
  machine.remotes.filter_map(remote => if has_arrived(remote.feed, tick, now) {
    none
  } else {
    some(remote.player)
  })
}

pub table Certainty | label: Str {
  confirmed         | "Confirmed"
  arrived           | "Arrived, not yet confirmed"
  guessed           | "Guessed"
}

// One player's buttons for one tick. `was` has what they replaced, if they've just been changed.
pub data Slot { key tick: Size, buttons: Buttons, was: Buttons?, certainty: Certainty }

// The latest `count` ticks of one player's buttons, as the machine holds them.
pub fn recent_slots(remote: Remote, now: Size, confirmed: Size, count: Size) -> List<Slot> {
  var slots = List<Slot>()
  for tick in max(now + 1 - count, 0)..=now {
    (buttons, before) = (believed(remote.feed, tick, now), believed(remote.feed, tick, now - 1))
    was = if tick < now and before != buttons { some(before) } else { none }
    certainty: Certainty = if tick < confirmed {
      :confirmed
    } else if has_arrived(remote.feed, tick, now) {
      :arrived
    } else {
      :guessed
    }

    slots.push(Slot { tick, buttons, was, certainty })
  }

  slots
}
