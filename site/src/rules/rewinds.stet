// Finds a machine's rewinds, from its feeds of the other players' inputs.
import ./feed { Feed, belief }
import ./verdicts { judge }

// Just before it runs tick `at`, the machine goes back to tick `to` and replays from there.
pub data Rewind { at: Int, to: Size } where to < at

// How many ticks are replayed.
pub fn Rewind.depth(self) -> Int { @at - @to }

// Whether the input for `tick` arrives late, exactly at `now`, and differs from what was guessed.
pub spec fn surprises(feed: Feed, tick: Int, now: Int) -> Bool {
  0 <= tick < feed.inputs.size
    and tick < now
    and feed.inputs[tick] is some(input)
    and input.arrival == now
    and input.buttons != belief(feed, tick, now - 1)
}

pub spec fn proves_wrong(feeds: [Feed], tick: Int, now: Int) -> Bool {
  any feed in feeds { surprises(feed, tick, now) }
}

pub fn find_rewinds(feeds: [Feed]) -> List<Rewind> {
  // A rewind needs a late input that differs from its guess, and goes back to that input's tick.
  claim every rewind in result { proves_wrong(feeds, rewind.to, rewind.at) }

  // That tick is the earliest one that proved wrong at that moment.
  claim every rewind in result {
    every tick in 0..rewind.to { not proves_wrong(feeds, tick, rewind.at) }
  }

  // No wrong guess is left standing.
  claim every tick: Int, now: Int {
    if proves_wrong(feeds, tick, now) {
      any rewind in result { rewind.at == now and rewind.to <= tick }
    }
  }

  // A machine rewinds at most once in a tick.
  claim every i in 1..result.size { result[i - 1].at < result[i].at }

  // The lemmas that call this would say nothing about feeds for which it gave no answer.
  claim never panics
  claim terminates

  var wanted = List<Rewind>()
  for feed in feeds { wanted.append(rewinds_wanted(feed)) }

  deepest_of_each_tick(wanted)
}

// The rewind that each wrong guess would need if it were the only one.
fn rewinds_wanted(feed: Feed) -> List<Rewind> {
  claim every rewind: Rewind { result.has(rewind) == surprises(feed, rewind.to, rewind.at) }

  var wanted = List<Rewind>()
  for tick, verdict in judge(feed) {
    invariant every rewind: Rewind {
      wanted.has(rewind) == (rewind.to < tick and surprises(feed, rewind.to, rewind.at))
    }

    if verdict is :guessed_wrong(_) and feed.inputs[tick] is some(input) {
      wanted.push(Rewind { at: input.arrival, to: tick })
    }
  }

  wanted
}

pub fn deepest_of_each_tick(wanted: [Rewind]) -> List<Rewind> {
  claim every kept in result { wanted.has(kept) }
  claim every rewind in wanted {
    any kept in result { kept.at == rewind.at }
  }

  claim every rewind in wanted {
    every kept in result {
      if kept.at == rewind.at { kept.to <= rewind.to }
    }
  }

  claim every i in 1..result.size { result[i - 1].at < result[i].at }

  sorted = wanted.sorted_by(rewind => (rewind.at, rewind.to))
  var kept = List<Rewind>()
  for done, rewind in sorted {
    invariant if done > 0 { kept.last() is some(last) and last.at == sorted[done - 1].at }

    if kept.last() is some(last) and last.at == rewind.at { continue }
    kept.push(rewind)
  }

  kept
}

// The harm that a rewind must never do is to stop short, and leave the game on a history that the
// machine no longer believes. Whenever it changes its mind about a past tick, it replays that tick.
pub proof fn no_stale_tick_survives(feeds: [Feed], player: Size, tick: Size, now: Int) {
  require player < feeds.size and tick < now
  require belief(feeds[player], tick, now) != belief(feeds[player], tick, now - 1)
  claim any rewind in find_rewinds(feeds) { rewind.at == now and rewind.to <= tick }

  // Unless this tick's own input was the surprise, its guess changed because the tick before did.
  if not surprises(feeds[player], tick, now) {
    no_stale_tick_survives(feeds, player, tick - 1, now)
  }
}

// The other harm is to go back too far. The first tick that's replayed always comes out
// differently.
pub proof fn no_rewind_is_wasted(feeds: [Feed]) {
  claim every rewind in find_rewinds(feeds) {
    any feed in feeds {
      belief(feed, rewind.to, rewind.at) != belief(feed, rewind.to, rewind.at - 1)
    }
  }
}
