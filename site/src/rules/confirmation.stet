// A tick is settled once the machine waits for no input up to it. It's confirmed if they've all
// arrived, which they never do after a link's last line.
import ./feed { Feed, is_awaited }

spec fn is_settled(feeds: [Feed], tick: Int, now: Int) -> Bool {
  tick <= now and every feed in feeds {
    every earlier in 0..=tick { not is_awaited(feed, earlier, now) }
  }
}

// When each tick is settled. The list stops at the first tick with an input that never arrives,
// since neither it nor any later tick is ever settled.
pub fn settling_times(feeds: [Feed], tick_count: Size) -> List<Int> {
  claim result.size <= tick_count
  claim every tick in 0..tick_count {
    every now: Int {
      (tick < result.size and result[tick] <= now) == is_settled(feeds, tick, now)
    }
  }

  claim every later in 0..result.size {
    every earlier in 0..later { result[earlier] <= result[later] }
  }

  var times = List<Int>()
  var latest = 0
  for tick in 0..tick_count {
    complete = completed_at(feeds, tick) else break
    latest = max(latest, complete)
    times.push(latest)
  }

  times
}

// When the machine has every input that it expects for this one tick.
fn completed_at(feeds: [Feed], tick: Size) -> Int? {
  claim every now: Int {
    (result is some(time) and time <= now)
      == (tick <= now and every feed in feeds { not is_awaited(feed, tick, now) })
  }

  var latest: Int = tick
  for feed in feeds {
    if tick < feed.start.tick or tick >= feed.end { continue }
    input = try feed.inputs[tick]
    latest = max(latest, input.arrival)
  }

  latest
}

// How many ticks, counted from the first, are settled as the machine runs tick `now`.
pub fn settled_count(times: [Int], now: Int) -> Size { times.partition_point(time => time <= now) }

// How many of those are confirmed. `earliest_end` is that of the feed that ends first.
pub fn confirmed_count(times: [Int], earliest_end: Size, now: Int) -> Size {
  min(settled_count(times, now), earliest_end)
}
