import ./delay { Delay, max_delay, shortened }
import ./rewinds { Rewind }

// What some rewinds add up to.
pub data Cost { rewinds: Int, replayed: Int, deepest: Int }

pub fn cost_of(rewinds: [Rewind]) -> Cost {
  depths = rewinds.map(rewind => rewind.depth())
  Cost { rewinds: depths.size, replayed: depths.sum(), deepest: depths.max() else 0 }
}

// What they would add up to with each delay, starting with none.
pub fn cost_by_delay(rewinds: [Rewind]) -> List<Cost> {
  claim result.size == max_delay + 1
  claim every ticks in 0..=max_delay {
    result[ticks].rewinds == rewinds.count(rewind => rewind.at - rewind.to > ticks)
      and result[ticks].replayed == rewinds.sum(rewind => max(rewind.at - rewind.to - ticks, 0))
  }

  List.filled_by(max_delay + 1, ticks => cost_of(shortened(rewinds, Delay(ticks))))
}
