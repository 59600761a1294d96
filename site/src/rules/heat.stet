// How hard a machine had to work in each part of a match.
import ./rewinds { Rewind }

pub const top_level = 7

// How many times each tick was replayed.
pub fn replay_counts(rewinds: [Rewind], length: Size) -> List<Int> {
  require rewinds.all(rewind => rewind.at < length)
  claim result.size == length
  claim every tick in 0..length {
    result[tick] == rewinds.count(rewind => rewind.to <= tick < rewind.at)
  }

  var changes = List.filled(length, 0)
  for done, rewind in rewinds {
    invariant every tick in 0..length {
      changes[..tick + 1].sum() == rewinds[..done].count(other => other.to <= tick < other.at)
    }

    changes[rewind.to] += 1
    changes[rewind.at] -= 1
  }

  running_totals(changes)
}

pub fn running_totals(numbers: [Int]) -> List<Int> {
  claim result.size == numbers.size
  claim every i in 0..numbers.size { result[i] == numbers[..i + 1].sum() }

  var totals = List<Int>()
  for number in numbers { totals.push((totals.last() else 0) + number) }

  totals
}

// One stripe of a heat strip, for the ticks in `from..to`.
pub data Stripe { key from: Int, to: Int, level: Int }

// Splits a match into at most `most` stripes, and leaves out those in which nothing was replayed.
pub fn stripes(rewinds: [Rewind], length: Size, most: Size) -> List<Stripe> {
  require most > 0

  // No replayed tick is drawn as calm, and no stripe is drawn where there's none.
  claim every tick in 0..length {
    if is_replayed(rewinds, tick) {
      any stripe in result { stripe.from <= tick < stripe.to }
    }
  }

  claim every stripe in result {
    1 <= stripe.level <= top_level
      and any tick in stripe.from..stripe.to { is_replayed(rewinds, tick) }
  }

  // No stripe spreads past its share of the match, or covers another.
  claim every stripe in result { (stripe.to - stripe.from - 1) * most < length }
  claim every i in 1..result.size { result[i - 1].to <= result[i].from }

  // It's as hot as the replays of its own ticks make it.
  claim every stripe in result {
    is_level(stripe.level, replays_in(rewinds, stripe.from, stripe.to), stripe.to - stripe.from)
  }

  counts = replay_counts(rewinds, length)
  prove every tick in 0..length {
    counts[tick] >= 0 and (counts[tick] > 0) == is_replayed(rewinds, tick)
  }

  count = min(most, length)
  var found = List<Stripe>()
  for i in 0..count {
    (from, to) = (i * length / count, (i + 1) * length / count)
    replays = counts[from..to].sum()
    prove replays == replays_in(rewinds, from, to)
    if replays > 0 {
      prove is_level(level(replays, to - from), replays, to - from)
      found.push(Stripe { from, to, level: level(replays, to - from) })
    }
  }

  found
}

pub spec fn is_replayed(rewinds: [Rewind], tick: Int) -> Bool {
  any rewind in rewinds { rewind.to <= tick < rewind.at }
}

spec fn replays_in(rewinds: [Rewind], from: Int, to: Int) -> Int {
  range_list(from, to).sum(tick => rewinds.count(rewind => rewind.to <= tick < rewind.at))
}

// Whether `heat` is the ticks' average number of replays, in quarters and rounded up, or is the top
// level where that would be higher.
spec fn is_level(heat: Int, replays: Int, ticks: Int) -> Bool {
  (heat - 1) * ticks < 4 * replays and (heat == top_level or 4 * replays <= heat * ticks)
}

// Each level is another quarter of a replay for each tick. The scale is the same for every match.
fn level(replays: Int, ticks: Int) -> Int { min((4 * replays).ceil_div(ticks), top_level) }
