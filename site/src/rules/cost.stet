import ./rewinds { Rewind }

// What some rewinds add up to.
pub data Cost { rewinds: Int, replayed: Int, deepest: Int }

pub fn cost_of(rewinds: [Rewind]) -> Cost {
  depths = rewinds.map(rewind => rewind.depth())
  Cost { rewinds: depths.size, replayed: depths.sum(), deepest: depths.max() else 0 }
}
