import ./delay { Delay, max_delay, shortened }
import ./rewinds { Rewind }
import ./span { Span }

// What some rewinds add up to.
pub data Cost { rewinds: Int, replayed: Int, deepest: Int }

// Whether `deepest` is the most that's left of any rewind's depth once `delay` is taken off, or is
// 0 if nothing is left of any.
spec fn is_deepest(deepest: Int, rewinds: [Rewind], delay: Int) -> Bool {
  deepest >= 0
    and (every rewind in rewinds { rewind.at - rewind.to - delay <= deepest })
    and (deepest == 0 or any rewind in rewinds { rewind.at - rewind.to - delay == deepest })
}

pub fn cost_of(rewinds: [Rewind]) -> Cost {
  claim result.rewinds == rewinds.size
  claim result.replayed == rewinds.sum(rewind => rewind.at - rewind.to)
  claim is_deepest(result.deepest, rewinds, 0)

  depths = rewinds.map(rewind => rewind.depth())
  Cost { rewinds: depths.size, replayed: depths.sum(), deepest: depths.max() else 0 }
}

// What they would add up to with each delay for everyone, starting with none. One player's delay
// needs a CostIndex instead, as state/delay_table.stet explains.
pub fn cost_by_delay(rewinds: [Rewind]) -> List<Cost> {
  claim result.size == max_delay + 1
  claim every ticks in 0..=max_delay {
    result[ticks].rewinds == rewinds.count(rewind => rewind.at - rewind.to > ticks)
      and result[ticks].replayed == rewinds.sum(rewind => max(rewind.at - rewind.to - ticks, 0))
  }

  claim every ticks in 0..=max_delay { is_deepest(result[ticks].deepest, rewinds, ticks) }

  // The page says that removing every rewind would take as much delay as the deepest is deep.
  claim every ticks in 0..=max_delay {
    (result[ticks].rewinds == 0) == (ticks >= result[0].deepest)
  }

  List.filled_by(max_delay + 1, ticks => cost_with(rewinds, Delay(ticks)))
}

fn cost_with(rewinds: [Rewind], delay: Delay) -> Cost {
  claim is_deepest(result.deepest, rewinds, delay)

  left = shortened(rewinds, delay)
  prove every rewind in rewinds {
    if rewind.at - rewind.to > delay { left.has(Rewind { at: rewind.at - delay, to: rewind.to }) }
  }

  cost_of(left)
}

// Whether this is what the rewinds that go back into the ticks in `from..to` add up to.
pub spec fn is_cost_in(cost: Cost, rewinds: [Rewind], from: Int, to: Int) -> Bool {
  cost.rewinds == rewinds.count(rewind => from <= rewind.to < to)
    and cost.replayed
      == rewinds.sum(rewind => if from <= rewind.to < to { rewind.at - rewind.to } else { 0 })
    and is_deepest(cost.deepest, rewinds.filter(rewind => from <= rewind.to < to), 0)
}

fn Cost.plus(self, other: Cost) -> Cost {
  Cost {
    rewinds: @rewinds + other.rewinds,
    replayed: @replayed + other.replayed,
    deepest: max(@deepest, other.deepest),
  }
}

const no_cost = Cost { rewinds: 0, replayed: 0, deepest: 0 }

// A drag asks about a new patch at every step, and can't wait for all the rewinds to be sifted. So
// this adds them up once, by the tick that they go back to.
pub type CostIndex { pub readonly rewinds: ProofOnly<List<Rewind>>, by_tick: List<Cost> }
  claim every tick, cost in @by_tick { is_cost_in(cost, @rewinds, tick, tick + 1) }

pub fn CostIndex.new(rewinds: List<Rewind>, length: Size) -> CostIndex {
  claim identical(result.rewinds, rewinds)

  var by_tick = List.filled(length, no_cost)
  for rewind in rewinds {
    alone = Cost { rewinds: 1, replayed: rewind.depth(), deepest: rewind.depth() }
    by_tick[rewind.to] = by_tick[rewind.to].plus(alone)
  }

  CostIndex { rewinds: proof_only(rewinds), by_tick }
}

pub fn CostIndex.cost_in(self, patch: Span) -> Cost {
  claim is_cost_in(result, @rewinds, patch.from, patch.to)

  var total = no_cost
  for tick in patch.from..patch.to { total = total.plus(@by_tick[tick]) }

  total
}
