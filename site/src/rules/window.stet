// A game can only rewind so far. These say when a machine would have to freeze, and who's to blame.
import ./feed { Feed, has_arrived }
import ./machine { Machine }

pub type RollbackWindow = Int where 1 <= it <= 60, "The window has to be from 1 to 60 ticks."

// Whether the input for tick `now - window`, or for an earlier one, is still missing on tick `now`.
// `delay` brings every input that much sooner, and may be more than the page lets anyone try.
pub spec fn holds_up(feed: Feed, window: Int, now: Int, delay: Int) -> Bool {
  any tick in 0..feed.inputs.size {
    tick <= now - window and not has_arrived(feed, tick, now + delay)
  }
}

pub spec fn is_over(machine: Machine, window: Int, now: Int, delay: Int) -> Bool {
  any remote in machine.remotes { holds_up(remote.feed, window, now, delay) }
}

// The least added delay that keeps a machine within the window on tick `now`, if any does.
pub fn delay_needed(machine: Machine, window: RollbackWindow, now: Size) -> Size? {
  claim every delay: Size {
    (result is some(least) and least <= delay) == not is_over(machine, window, now, delay)
  }

  due = min(now - window, machine.tick_count() - 1)
  if due < 0 { return 0 }
  time = try machine.confirmed_at(due)
  max(time - now, 0)
}

// For each tick up to `length`, on how many earlier ones this feed is to blame.
pub fn blame_before(feed: Feed, window: RollbackWindow, length: Size) -> List<Size> {
  var totals: List<Size> = [0]
  var awaited = 0
  for now in 0..length {
    while has_arrived(feed, awaited, now) { awaited += 1 }

    is_to_blame = awaited < feed.inputs.size and awaited <= now - window
    totals.push(totals[now] + Int(is_to_blame))
  }

  totals
}

// The players who keep a machine over the window on tick `now`.
pub fn held_up_by(machine: Machine, window: RollbackWindow, now: Size) -> List<Size> {
  claim every player: Size {
    result.has(player) == any remote in machine.remotes {
      remote.player == player and holds_up(remote.feed, window, now, 0)
    }
  }

  confirmed = machine.confirmed(now)
  var players = List<Size>()
  for remote in machine.remotes {
    for tick in confirmed..min(now - window + 1, machine.tick_count()) {
      if has_arrived(remote.feed, tick, now) { continue }
      players.push(remote.player)
      break
    }
  }

  players
}
