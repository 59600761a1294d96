// A tick is settled once the machine waits for no input up to it. It's confirmed if they've all
// arrived, which they never do after a link's last line.
import ./feed { Feed, has_arrived, is_awaited }
import ./rewinds { find_rewinds }

// The machine has its own player's input for each tick that it has run.
spec fn is_confirmed(feeds: [Feed], tick: Int, now: Int) -> Bool {
  tick <= now and every feed in feeds {
    every earlier in 0..=tick { has_arrived(feed, earlier, now) }
  }
}

spec fn is_settled(feeds: [Feed], tick: Int, now: Int) -> Bool {
  tick <= now and every feed in feeds {
    every earlier in 0..=tick { not is_awaited(feed, earlier, now) }
  }
}

// When each tick is settled. The list stops at the first tick with an input that never arrives,
// since neither it nor any later tick is ever settled.
pub fn settling_times(feeds: [Feed], tick_count: Size) -> List<Int> {
  claim result.size <= tick_count
  claim every tick in 0..tick_count {
    every now: Int {
      (tick < result.size and result[tick] <= now) == is_settled(feeds, tick, now)
    }
  }

  claim every later in 0..result.size {
    every earlier in 0..later { result[earlier] <= result[later] }
  }

  var times = List<Int>()
  var latest = 0
  for tick in 0..tick_count {
    complete = completed_at(feeds, tick) else break
    latest = max(latest, complete)
    times.push(latest)
  }

  times
}

// When the machine has every input that it expects for this one tick.
fn completed_at(feeds: [Feed], tick: Size) -> Int? {
  claim every now: Int {
    (result is some(time) and time <= now)
      == (tick <= now and every feed in feeds { not is_awaited(feed, tick, now) })
  }

  var latest: Int = tick
  for feed in feeds {
    if tick < feed.start.tick or tick >= feed.end { continue }
    input = try feed.inputs[tick]
    latest = max(latest, input.arrival)
  }

  latest
}

// How many ticks, counted from the first, are settled as the machine runs tick `now`.
pub fn settled_count(times: [Int], now: Int) -> Size { times.partition_point(time => time <= now) }

// How many of those are confirmed. `earliest_end` is that of the feed that ends first.
pub fn confirmed_count(times: [Int], earliest_end: Size, now: Int) -> Size {
  min(settled_count(times, now), earliest_end)
}

pub proof fn counts_just_the_confirmed(feeds: [Feed], tick_count: Size, tick: Size, now: Int) {
  require tick < tick_count

  spec earliest_end = feeds.map(feed => feed.end).min() else tick_count
  claim (tick < confirmed_count(settling_times(feeds, tick_count), earliest_end, now))
    == is_confirmed(feeds, tick, now)

  prove (tick < settled_count(settling_times(feeds, tick_count), now))
    == is_settled(feeds, tick, now)
}

// A game throws away its saved states up to the confirmed tick, so no rewind may ever need one.
pub proof fn confirmed_is_final(feeds: [Feed], tick: Size, now: Int) {
  require is_confirmed(feeds, tick, now)
  claim every rewind in find_rewinds(feeds) {
    if rewind.at > now { rewind.to > tick }
  }
}
