// What one machine knows, and what it's guessing, as it runs one tick.
import ./confirmation { is_confirmed }
import ./feed { Buttons, Feed, belief, believed, has_arrived, is_after_log, is_awaited }
import ./machine { Machine, is_due }
import ./remote { Remote }
import ./rewinds { Rewind, has_surprise, surprises }

pub data Snapshot {
  rewind: Rewind?,
  surprises: List<Surprise>,  // The earliest comes first.
  late_and_right: Int,        // How many late inputs have just arrived, and match their guesses.
  confirmed: Size,
  is_finished: Bool,        // Whether it has confirmed the log's last tick.
  awaited: Size,            // The oldest tick that it's waiting for, if it's waiting for anyone.
  waiting_for: List<Size>,  // The players who hold up that tick.
}

// An input that has just arrived, and differs from its guess.
pub data Surprise { player: Size, tick: Size, guess: Buttons, real: Buttons }

pub fn snapshot_of(machine: Machine, now: Size) -> Snapshot {
  claim every rewind: Rewind {
    (result.rewind == rewind) == (rewind.at == now and machine.rewinds.has(rewind))
  }

  // It has just the guesses that have now proved wrong.
  claim every surprise: Surprise {
    result.surprises.has(surprise)
      == any remote in machine.remotes { is_from(surprise, remote, now) }
  }

  claim result.surprises.size == machine.remotes.sum(remote => late_count(remote, now, false))
  claim result.late_and_right == machine.remotes.sum(remote => late_count(remote, now, true))

  // The input that's blamed for a rewind is the one that it goes back to.
  claim result.rewind?.to == result.surprises.first()?.tick

  claim every tick: Size {
    (tick < result.confirmed) == is_confirmed(machine.remotes, tick, now)
  }

  claim result.is_finished
    == every remote in machine.remotes { result.confirmed >= remote.feed.inputs.size }

  // It names every player who holds up the awaited tick, once that has run, and nobody else.
  claim every player: Size {
    result.waiting_for.has(player)
      == (result.awaited <= now and any remote in machine.remotes {
        remote.player == player and is_awaited(remote.feed, result.awaited, now)
      })
  }

  // It's waiting for no older tick, and if it names nobody, for none that has run.
  claim result.awaited == machine.settled(now)
  claim every remote in machine.remotes {
    every tick in 0..=now {
      if is_awaited(remote.feed, tick, now) {
        result.awaited <= tick and not result.waiting_for.is_empty()
      }
    }
  }

  // No tick is left unconfirmed without someone to blame, unless a link has ended before it.
  claim not result.waiting_for.is_empty()
    or result.confirmed == now + 1
    or any remote in machine.remotes { result.confirmed == remote.feed.end }

  var wrong = List<Surprise>(), late_and_right = 0
  for remote in machine.remotes {
    (found, right) = late_arrivals(remote, now)
    wrong.append(found)
    late_and_right += right
  }

  wrong.sort_by(surprise => surprise.tick)
  current = machine.rewinds.first_where(rewind => rewind.at == now)
  proof blames_the_earliest(machine, now, wrong, current)

  confirmed = machine.confirmed(now)
  awaited = machine.settled(now)
  Snapshot {
    rewind: current,
    surprises: wrong,
    late_and_right,
    confirmed,
    is_finished: machine.remotes.all(remote => confirmed >= remote.feed.inputs.size),
    awaited,
    waiting_for: if awaited > now { [] } else { not_heard_from(machine, awaited, now) },
  }
}

spec fn is_from(surprise: Surprise, remote: Remote, now: Int) -> Bool {
  surprise.player == remote.player
    and surprises(remote.feed, surprise.tick, now)
    and surprise.guess == belief(remote.feed, surprise.tick, now - 1)
    and surprise.real == remote.feed.inputs[surprise.tick]?.buttons
}

proof fn blames_the_earliest(machine: Machine, now: Size, wrong: [Surprise], current: Rewind?) {
  require every surprise: Surprise {
    wrong.has(surprise) == any remote in machine.remotes { is_from(surprise, remote, now) }
  }

  require every surprise in wrong { wrong[0].tick <= surprise.tick }
  require every rewind: Rewind {
    (current == rewind) == (rewind.at == now and machine.rewinds.has(rewind))
  }

  claim current?.to == wrong.first()?.tick

  prove every remote in machine.remotes {
    every tick in 0..now {
      if surprises(remote.feed, tick, now)
          and remote.feed.inputs[tick] is some(input)
          and remote.verdicts[tick] is :guessed_wrong(guess) {
        wrong.has(Surprise { player: remote.player, tick, guess, real: input.buttons })
      }
    }
  }

  prove every tick in 0..now {
    has_surprise(machine.remotes, tick, now) == any surprise in wrong { surprise.tick == tick }
  }

  // Nothing before the first surprise is wrong, so that's where the machine has to go back to.
  prove if wrong.first() is some(first) {
    is_due(machine.remotes, Rewind { at: now, to: first.tick })
  }
}

// How many of a player's inputs arrive late at `now`, having been guessed right, or else wrong.
spec fn late_count(remote: Remote, now: Int, is_right: Bool) -> Int {
  range_list(0, remote.feed.inputs.size).count(tick => is_late(remote.feed, tick, now, is_right))
}

spec fn is_late(feed: Feed, tick: Int, now: Int, is_right: Bool) -> Bool {
  0 <= tick < min(now, feed.inputs.size)
    and feed.inputs[tick] is some(input)
    and input.arrival == now
    and (input.buttons == belief(feed, tick, now - 1)) == is_right
}

// Of one player's inputs that arrive late at `now`: those that were guessed wrong, and how many
// were guessed right.
fn late_arrivals(remote: Remote, now: Size) -> (List<Surprise>, Int) {
  claim every surprise: Surprise { result.0.has(surprise) == is_from(surprise, remote, now) }
  claim result.0.size == late_count(remote, now, false)
  claim result.1 == late_count(remote, now, true)

  var wrong = List<Surprise>(), right = 0
  for tick, item in remote.feed.inputs {
    invariant every surprise: Surprise {
      wrong.has(surprise) == (surprise.tick < tick and is_from(surprise, remote, now))
    }

    invariant wrong.size
      == range_list(0, tick).count(done => is_late(remote.feed, done, now, false))
    invariant right == range_list(0, tick).count(done => is_late(remote.feed, done, now, true))

    input = item else continue
    if input.arrival != now { continue }
    if remote.verdicts[tick] == :guessed_right { right += 1 }
    if remote.verdicts[tick] is :guessed_wrong(guess) {
      wrong.push(Surprise { player: remote.player, tick, guess, real: input.buttons })
    }
  }

  (wrong, right)
}

fn not_heard_from(machine: Machine, tick: Size, now: Size) -> List<Size> {
  machine.remotes.filter_map(remote => if is_awaited(remote.feed, tick, now) {
    some(remote.player)
  } else {
    none
  })
}

// A tick that's after the log is guessed too, but no input will ever come for it.
pub table Certainty | label: Str {
  confirmed         | "Confirmed"
  arrived           | "Arrived, not yet confirmed"
  guessed           | "Guessed"
  before_log        | "Before the log"
  after_log         | "After the log"
}

// One player's buttons for one tick, which are none if it's before the log. `was` has what they
// replaced, if they've just been changed.
pub data Slot { key tick: Size, buttons: Buttons?, was: Buttons?, certainty: Certainty }

// The latest `count` ticks of one player's buttons, as the machine holds them.
pub fn recent_slots(remote: Remote, now: Size, confirmed: Size, count: Size) -> List<Slot> {
  claim result.size == min(count, now + 1)
  claim every i, slot in result { slot.tick == now + 1 - result.size + i }
  claim every slot in result {
    if slot.tick < remote.feed.start.tick {
      slot.certainty == :before_log and slot.buttons is none and slot.was is none
    } else {
      slot.certainty != :before_log and slot.buttons == belief(remote.feed, slot.tick, now)
    }
  }

  // Old buttons are struck out just where the machine has changed its mind about a past tick.
  claim every slot in result {
    before = belief(remote.feed, slot.tick, now - 1)
    if slot.was is some(was) {
      slot.tick < now and was == before and slot.buttons != was
    } else {
      slot.tick == now or slot.buttons is none or slot.buttons == before
    }
  }

  claim every slot in result {
    if slot.certainty != :before_log {
      (slot.certainty == :confirmed) == (slot.tick < confirmed)
        and (slot.certainty is :guessed | :after_log)
          == (slot.tick >= confirmed and not has_arrived(remote.feed, slot.tick, now))
    }
  }

  // The timeline may run on past the log's last tick, and those ticks are plain guesses.
  claim every slot in result {
    (slot.certainty == :after_log)
      == (slot.tick >= confirmed and remote.feed.end <= slot.tick < remote.feed.inputs.size)
  }

  var slots = List<Slot>()
  start = max(now + 1 - count, 0)

  // These are carried from tick to tick, since `believed` may search the whole feed.
  var buttons = believed(remote.feed, start, now), before = believed(remote.feed, start, now - 1)
  for tick in start..now + 1 {
    invariant buttons == belief(remote.feed, max(tick - 1, start), now)
    invariant before == belief(remote.feed, max(tick - 1, start), now - 1)
    invariant slots.size == tick - start and every i, slot in slots { slot.tick == start + i }

    if tick < remote.feed.inputs.size and remote.feed.inputs[tick] is some(input) {
      if input.arrival <= now { buttons = input.buttons }
      if input.arrival < now { before = input.buttons }
    }

    if tick < remote.feed.start.tick {
      slots.push(Slot { tick, buttons: none, was: none, certainty: :before_log })
      continue
    }

    was = if tick < now and before != buttons { some(before) } else { none }
    certainty: Certainty = if tick < confirmed {
      :confirmed
    } else if has_arrived(remote.feed, tick, now) {
      :arrived
    } else if is_after_log(remote.feed, tick) {
      :after_log
    } else {
      :guessed
    }

    slots.push(Slot { tick, buttons, was, certainty })
  }

  slots
}
