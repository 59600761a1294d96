// Input delay makes the game use each input some ticks after it was pressed. The input is sent at
// the same time as before, so it has that much longer to arrive. Ticks keep their recorded numbers
// here, which makes adding delay the same as moving the delayed players' arrivals earlier.
import ./feed { Feed, Input, belief }
import ./rewinds { Rewind, surprises }

pub const max_delay = 8

pub type Delay = Int where 0 <= it <= max_delay

// Whose inputs the delay is added to.
pub type DelayFor = everyone | only(player: Size)

pub fn DelayFor.covers(self, player: Size) -> Bool {
  claim result == (self == :everyone or self == :only(player))

  match self {
    :everyone => true
    :only(chosen) => chosen == player
  }
}

// How many ticks sooner this player's inputs arrive.
pub spec fn DelayFor.share(self, player: Size, delay: Int) -> Int {
  if @covers(player) { delay } else { 0 }
}

pub fn delayed(feed: Feed, delay: Delay) -> Feed {
  claim is_delayed(result, feed, delay)

  inputs =
    feed.inputs.map(item => item.map(input => Input { ..input, arrival: input.arrival - delay }))
  Feed(inputs, start: feed.start, end: feed.end)
}

pub spec fn is_delayed(moved: Feed, feed: Feed, delay: Int) -> Bool {
  moved.start == feed.start
    and moved.end == feed.end
    and moved.inputs.size == feed.inputs.size
    and every tick in 0..feed.inputs.size {
      match (moved.inputs[tick], feed.inputs[tick]) {
        (some(a), some(b)) => a.buttons == b.buttons and a.arrival == b.arrival - delay
        (none, none) => true
        else => false
      }
    }
}

// What's left of some rewinds once delay is added. Each loses that much of its depth, or goes.
pub fn shortened(rewinds: [Rewind], delay: Delay) -> List<Rewind> {
  claim every left: Rewind {
    result.has(left)
      == any rewind in rewinds { rewind.to == left.to and rewind.at == left.at + delay }
  }

  claim result.size == rewinds.count(rewind => rewind.at - rewind.to > delay)
  claim result.sum(left => left.at - left.to)
    == rewinds.sum(rewind => max(rewind.at - rewind.to - delay, 0))

  var left = List<Rewind>()
  for rewind in rewinds {
    if rewind.depth() > delay { left.push(Rewind { at: rewind.at - delay, to: rewind.to }) }
  }

  left
}

// Delay doesn't change the order in which inputs arrive, so it doesn't change any guess.
pub proof fn guesses_are_the_same(feed: Feed, moved: Feed, delay: Int, tick: Int, now: Int) {
  require is_delayed(moved, feed, delay)
  claim belief(moved, tick, now) == belief(feed, tick, now + delay)

  if tick >= 0 { guesses_are_the_same(feed, moved, delay, tick - 1, now) }
}

// So an input that's still late is as much of a surprise as it was, only sooner.
pub proof fn surprises_come_sooner(feed: Feed, moved: Feed, delay: Size, tick: Int, now: Int) {
  require is_delayed(moved, feed, delay)
  claim surprises(moved, tick, now) == (tick < now and surprises(feed, tick, now + delay))

  // It's compared with the same guess.
  guesses_are_the_same(feed, moved, delay, tick, now - 1)
}

// Delay for everyone never adds a rewind. One player's can, as trial.stet explains.
pub proof fn more_delay_never_adds_rewinds(rewinds: [Rewind], less: Delay, more: Delay) {
  require less <= more
  claim shortened(rewinds, more).size <= shortened(rewinds, less).size
}
