import ./delay { Delay, max_delay, shortened }
import ./rewinds { Rewind }

// What some rewinds add up to.
pub data Cost { rewinds: Int, replayed: Int, deepest: Int }

// Whether `deepest` is the most that's left of any rewind's depth once `delay` is taken off, or is
// 0 if nothing is left of any.
spec fn is_deepest(deepest: Int, rewinds: [Rewind], delay: Int) -> Bool {
  deepest >= 0
    and (every rewind in rewinds { rewind.at - rewind.to - delay <= deepest })
    and (deepest == 0 or any rewind in rewinds { rewind.at - rewind.to - delay == deepest })
}

pub fn cost_of(rewinds: [Rewind]) -> Cost {
  claim result.rewinds == rewinds.size
  claim result.replayed == rewinds.sum(rewind => rewind.at - rewind.to)
  claim is_deepest(result.deepest, rewinds, 0)

  depths = rewinds.map(rewind => rewind.depth())
  Cost { rewinds: depths.size, replayed: depths.sum(), deepest: depths.max() else 0 }
}

// What they would add up to with each delay, starting with none.
pub fn cost_by_delay(rewinds: [Rewind]) -> List<Cost> {
  claim result.size == max_delay + 1
  claim every ticks in 0..=max_delay {
    result[ticks].rewinds == rewinds.count(rewind => rewind.at - rewind.to > ticks)
      and result[ticks].replayed == rewinds.sum(rewind => max(rewind.at - rewind.to - ticks, 0))
  }

  claim every ticks in 0..=max_delay { is_deepest(result[ticks].deepest, rewinds, ticks) }

  // The page says that removing every rewind would take as much delay as the deepest is deep.
  claim every ticks in 0..=max_delay {
    (result[ticks].rewinds == 0) == (ticks >= result[0].deepest)
  }

  List.filled_by(max_delay + 1, ticks => cost_with(rewinds, Delay(ticks)))
}

fn cost_with(rewinds: [Rewind], delay: Delay) -> Cost {
  claim is_deepest(result.deepest, rewinds, delay)

  left = shortened(rewinds, delay)
  prove every rewind in rewinds {
    if rewind.at - rewind.to > delay { left.has(Rewind { at: rewind.at - delay, to: rewind.to }) }
  }

  cost_of(left)
}
