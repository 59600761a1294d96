// Finds a machine's rewinds, from what it hears of the other players.
import ./feed { Feed, belief }
import ./remote { Remote }

// Just before it runs tick `at`, the machine goes back to tick `to` and replays from there.
pub data Rewind { at: Int, to: Size } where to < at

// How many ticks are replayed.
pub fn Rewind.depth(self) -> Int { @at - @to }

// Whether the input for `tick` arrives late, exactly at `now`, and differs from what was guessed.
pub spec fn surprises(feed: Feed, tick: Int, now: Int) -> Bool {
  0 <= tick < feed.inputs.size
    and tick < now
    and feed.inputs[tick] is some(input)
    and input.arrival == now
    and input.buttons != belief(feed, tick, now - 1)
}

// Whether that's so of anyone's input.
pub spec fn has_surprise(remotes: [Remote], tick: Int, now: Int) -> Bool {
  any remote in remotes { surprises(remote.feed, tick, now) }
}

pub fn find_rewinds(remotes: [Remote]) -> List<Rewind> {
  // A rewind needs a late input that differs from its guess, and goes back to that input's tick.
  claim every rewind in result { has_surprise(remotes, rewind.to, rewind.at) }

  // That tick is the earliest one that proved wrong at that moment.
  claim every rewind in result {
    every tick in 0..rewind.to { not has_surprise(remotes, tick, rewind.at) }
  }

  // No wrong guess is left standing.
  claim every tick: Int, now: Int {
    if has_surprise(remotes, tick, now) {
      any rewind in result { rewind.at == now and rewind.to <= tick }
    }
  }

  // A machine rewinds at most once in a tick.
  claim every i in 1..result.size { result[i - 1].at < result[i].at }

  // The lemmas that call this would say nothing about remotes for which it gave no answer.
  claim never panics
  claim terminates

  var wanted = List<Rewind>()
  for remote in remotes { wanted.append(rewinds_wanted(remote)) }

  deepest_of_each_tick(wanted)
}

// The rewind that each wrong guess would need if it were the only one.
fn rewinds_wanted(remote: Remote) -> List<Rewind> {
  claim every rewind: Rewind {
    result.has(rewind) == surprises(remote.feed, rewind.to, rewind.at)
  }

  var wanted = List<Rewind>()
  for tick, verdict in remote.verdicts {
    invariant every rewind: Rewind {
      wanted.has(rewind) == (rewind.to < tick and surprises(remote.feed, rewind.to, rewind.at))
    }

    if verdict is :guessed_wrong(_) and remote.feed.inputs[tick] is some(input) {
      wanted.push(Rewind { at: input.arrival, to: tick })
    }
  }

  wanted
}

pub fn deepest_of_each_tick(wanted: [Rewind]) -> List<Rewind> {
  claim every kept in result { wanted.has(kept) }
  claim every rewind in wanted {
    any kept in result { kept.at == rewind.at }
  }

  claim every rewind in wanted {
    every kept in result {
      if kept.at == rewind.at { kept.to <= rewind.to }
    }
  }

  claim every i in 1..result.size { result[i - 1].at < result[i].at }

  sorted = wanted.sorted_by(rewind => (rewind.at, rewind.to))
  var kept = List<Rewind>()
  for done, rewind in sorted {
    invariant if done > 0 { kept.last() is some(last) and last.at == sorted[done - 1].at }

    if kept.last() is some(last) and last.at == rewind.at { continue }
    kept.push(rewind)
  }

  kept
}

// The harm that a rewind must never do is to stop short, and leave the game on a history that the
// machine no longer believes. Whenever it changes its mind about a past tick, it replays that tick.
pub proof fn no_stale_tick_survives(remotes: [Remote], row: Size, tick: Size, now: Int) {
  require row < remotes.size and tick < now
  require belief(remotes[row].feed, tick, now) != belief(remotes[row].feed, tick, now - 1)
  claim any rewind in find_rewinds(remotes) { rewind.at == now and rewind.to <= tick }

  // Unless this tick's own input was the surprise, its guess changed because the tick before did.
  if not surprises(remotes[row].feed, tick, now) {
    no_stale_tick_survives(remotes, row, tick - 1, now)
  }
}

// The other harm is to go back too far. The first tick that's replayed always comes out
// differently.
pub proof fn no_rewind_is_wasted(remotes: [Remote]) {
  claim every rewind in find_rewinds(remotes) {
    any remote in remotes {
      belief(remote.feed, rewind.to, rewind.at) != belief(remote.feed, rewind.to, rewind.at - 1)
    }
  }
}
