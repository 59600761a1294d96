// How late one player's inputs are on one machine.
import ./feed { Feed }
import ./heat { running_totals }
import ./span { Span }

pub data Lateness { median: Size, percentile_99: Size, worst: Size }

// It's for the inputs of these ticks that arrive, and is none if none do.
pub fn lateness_of(feed: Feed, ticks: Span) -> Lateness? {
  at_most = running_totals(count_by_lateness(feed, ticks))
  if at_most.is_empty() { return none }
  Lateness {
    median: percentile(at_most, 50),
    percentile_99: percentile(at_most, 99),
    worst: percentile(at_most, 100),
  }
}

// How many inputs have each lateness, from 0 to the worst. This runs at every step of a drag, for
// which sorting would be too slow.
fn count_by_lateness(feed: Feed, ticks: Span) -> List<Int> {
  var counts = List<Int>()
  for tick in ticks.from..min(ticks.to, feed.inputs.size) {
    input = feed.inputs[tick] else continue
    late = max(input.arrival - tick, 0)
    if late >= counts.size { counts.grow_by(late + 1 - counts.size, 0) }
    counts[late] += 1
  }

  counts
}

// `at_most` has how many inputs don't exceed each lateness, and ends with them all.
fn percentile(at_most: [Int], percent: Int) -> Size {
  total = at_most[at_most.size - 1]
  at_most.partition_point(count => 100 * count < percent * total)
}
