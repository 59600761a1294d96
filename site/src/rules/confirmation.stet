// A tick is settled once the machine waits for no input up to it. It's confirmed if they've all
// arrived, which they never do after a link's last line.
import ./feed { has_arrived, is_awaited }
import ./remote { Remote }

// Whether `tick` has run, and every player's inputs up to it have arrived.
pub spec fn is_confirmed(remotes: [Remote], tick: Int, now: Int) -> Bool {
  tick <= now and every remote in remotes {
    every earlier in 0..=tick { has_arrived(remote.feed, earlier, now) }
  }
}

// Whether `tick` is one of the log's and has run, and no input up to it is still awaited.
pub spec fn is_settled(remotes: [Remote], tick: Int, now: Int) -> Bool {
  tick <= now and every remote in remotes {
    tick < remote.feed.inputs.size
      and every earlier in 0..=tick { not is_awaited(remote.feed, earlier, now) }
  }
}

// When each tick is settled. The list stops at the first tick with an input that never arrives,
// since neither it nor any later tick is ever settled.
pub fn settling_times(remotes: [Remote], tick_count: Size) -> List<Int> {
  proved require every remote in remotes { remote.feed.inputs.size == tick_count }
  claim result.size <= tick_count
  claim every tick in 0..tick_count {
    every now: Int {
      (tick < result.size and result[tick] <= now) == is_settled(remotes, tick, now)
    }
  }

  claim every later in 0..result.size {
    every earlier in 0..later { result[earlier] <= result[later] }
  }

  var times = List<Int>()
  var latest = 0
  for tick in 0..tick_count {
    complete = completed_at(remotes, tick) else break
    latest = max(latest, complete)
    times.push(latest)
  }

  times
}

// When the machine has every input that it expects for this one tick.
fn completed_at(remotes: [Remote], tick: Size) -> Int? {
  claim every now: Int {
    (result is some(time) and time <= now)
      == (tick <= now and every remote in remotes { not is_awaited(remote.feed, tick, now) })
  }

  var latest: Int = tick
  for remote in remotes {
    if tick < remote.feed.start.tick or tick >= remote.feed.end { continue }
    input = try remote.feed.inputs[tick]
    latest = max(latest, input.arrival)
  }

  latest
}

// How many ticks, counted from the first, are settled as the machine runs tick `now`.
pub fn settled_count(times: [Int], now: Int) -> Size { times.partition_point(time => time <= now) }

// How many of those are confirmed. `earliest_end` is that of the feed that ends first.
pub fn confirmed_count(times: [Int], earliest_end: Size, now: Int) -> Size {
  min(settled_count(times, now), earliest_end)
}
