// A game can only rewind so far. These say when a machine would have to freeze, and who's to blame.
import ./confirmation { is_settled }
import ./delay { DelayFor }
import ./feed { Feed, is_awaited, never_arrives }
import ./machine { Machine }

pub type RollbackWindow = Int where 1 <= it <= 60, "The window has to be from 1 to 60 ticks."

// Whether the input for tick `now - window`, or for an earlier one, is still missing on tick `now`.
// `delay` brings every input that much sooner, and may be more than the page lets anyone try.
pub spec fn holds_up(feed: Feed, window: Int, now: Int, delay: Int) -> Bool {
  any tick in 0..feed.end {
    feed.start.tick <= tick <= now - window
      and not (feed.inputs[tick] is some(input) and input.arrival - delay <= now)
  }
}

pub spec fn is_over(machine: Machine, window: Int, now: Int) -> Bool {
  any remote in machine.remotes { holds_up(remote.feed, window, now, 0) }
}

// Whether it would be over with some added delay, for everyone or for one player.
pub spec fn would_be_over(
  machine: Machine,
  window: Int,
  now: Int,
  delay: Int,
  whom: DelayFor,
) -> Bool {
  any remote in machine.remotes {
    holds_up(remote.feed, window, now, whom.share(remote.player, delay))
  }
}

// On how many of the ticks in `from..to` a machine is over.
pub spec fn ticks_over(machine: Machine, window: Int, from: Int, to: Int) -> Int {
  range_list(from, to).count(now => is_over(machine, window, now))
}

pub spec fn ticks_to_blame(feed: Feed, window: Int, from: Int, to: Int) -> Int {
  range_list(from, to).count(now => holds_up(feed, window, now, 0))
}

// The least delay for everyone that keeps a machine within the window on tick `now`, if any does.
pub fn delay_needed(machine: Machine, window: RollbackWindow, now: Size) -> Size? {
  claim every delay: Size {
    (result is some(least) and least <= delay)
      == not would_be_over(machine, window, now, delay, :everyone)
  }

  claim if result is none {
    any remote in machine.remotes {
      any tick in 0..=now - window { never_arrives(remote.feed, tick) }
    }
  }

  due = min(now - window, machine.tick_count() - 1)
  if due < 0 { return 0 }
  time = machine.settled_at(due) else {
    prove not is_settled(machine.remotes, due, Int.max_value())
    return none
  }

  prove is_settled(machine.remotes, due, time) and not is_settled(machine.remotes, due, time - 1)
  max(time - now, 0)
}

// For each tick up to `length`, on how many earlier ones this feed is to blame.
pub fn blame_before(feed: Feed, window: RollbackWindow, length: Size) -> List<Size> {
  claim result.size == length + 1
  claim every end, total in result { total == ticks_to_blame(feed, window, 0, end) }

  var totals: List<Size> = [0]
  var awaited = 0
  for now in 0..length {
    invariant awaited >= 0 and every tick in 0..awaited { not is_awaited(feed, tick, now) }

    while awaited < feed.end and not is_awaited(feed, awaited, now) { awaited += 1 }

    is_to_blame = awaited < feed.end and awaited <= now - window
    prove is_to_blame == holds_up(feed, window, now, 0)
    totals.push(totals[now] + Int(is_to_blame))
  }

  totals
}

// The players who keep a machine over the window on tick `now`.
pub fn held_up_by(machine: Machine, window: RollbackWindow, now: Size) -> List<Size> {
  claim every player: Size {
    result.has(player) == any remote in machine.remotes {
      remote.player == player and holds_up(remote.feed, window, now, 0)
    }
  }

  settled = machine.settled(now)
  var players = List<Size>()
  for remote in machine.remotes {
    for tick in settled..min(now - window + 1, remote.feed.end) {
      if not is_awaited(remote.feed, tick, now) { continue }
      players.push(remote.player)
      break
    }
  }

  players
}

// The harm is a freeze that goes unmarked. No machine rewinds further than the window unless it was
// over on the tick before.
pub proof fn deep_rewinds_follow_a_tick_over(machine: Machine, window: RollbackWindow) {
  claim every rewind in machine.rewinds {
    if rewind.at - rewind.to > window { is_over(machine, window, rewind.at - 1) }
  }
}

// The other harm is a false alarm. A machine is over just when the tick that the inspector says
// it's waiting for is a window old.
pub proof fn is_over_by_what_it_waits_for(machine: Machine, window: RollbackWindow, now: Size) {
  spec awaited = machine.settled(now)
  claim is_over(machine, window, now)
    == (awaited < machine.tick_count() and awaited <= now - window)
}

// The delay table looks ahead from the recorded machine, and trying a delay rebuilds it. They
// agree.
pub proof fn trying_a_delay_agrees(
  recorded: Machine,
  played: Machine,
  window: Int,
  delay: Int,
  whom: DelayFor,
) {
  require played.is_delayed_from(recorded, delay, whom)
  claim every now: Int {
    is_over(played, window, now) == would_be_over(recorded, window, now, delay, whom)
  }
}
