// How late one player's inputs are on one machine.
import ./feed { Feed }
import ./span { Span }

pub data Lateness { median: Size, percentile_99: Size, worst: Size }

const least_stride = 128

// A drag asks about a new patch at every step, and can't wait for all its inputs to be counted. So
// this keeps the counts as they stood every `stride` ticks.
pub type LatenessIndex {
  by_tick: List<Size?>,  // It's none for an input that never arrives, or is before the log.
  stride: Size,
  checkpoints: List<List<Size>>,  // Each has how many earlier inputs have each lateness.
}

pub fn LatenessIndex.new(feed: Feed) -> LatenessIndex {
  by_tick = List<Size?>.filled_by(
    feed.inputs.size,
    tick => feed.inputs[tick].map(input => Size(max(input.arrival - tick, 0))),
  )

  var width = 0
  for item in by_tick {
    if item is some(late) { width = max(width, late + 1) }
  }

  // A long outage makes the checkpoints wide, so they're spread out to take no more room.
  stride = max(width, least_stride)
  var checkpoints: List<List<Size>> = [List<Size>.filled(width, 0)]
  for i in 0..by_tick.size / stride {
    checkpoints.push(counted_on(checkpoints[i], by_tick, i * stride, (i + 1) * stride))
  }

  LatenessIndex { by_tick, stride, checkpoints }
}

fn counted_on(take counts: List<Size>, by_tick: [Size?], from: Size, to: Size) -> List<Size> {
  for tick in from..to {
    if by_tick[tick] is some(late) { counts[late] += 1 }
  }

  counts
}

fn LatenessIndex.counts_before(self, tick: Size) -> List<Size> {
  end = min(tick, @by_tick.size)
  nearest = end / @stride
  counted_on(@checkpoints[nearest], @by_tick, nearest * @stride, end)
}

// How many of these ticks' inputs arrive, and how late they are if any do.
pub fn LatenessIndex.arrivals_in(self, ticks: Span) -> (Int, Lateness?) {
  before = @counts_before(ticks.from)
  var at_most = @counts_before(ticks.to), total = 0
  for late in 0..at_most.size {
    total += at_most[late] - before[late]
    at_most[late] = total
  }

  if total == 0 { return (0, none) }
  (
    total,
    Lateness {
      median: percentile(at_most, total, 50),
      percentile_99: percentile(at_most, total, 99),
      worst: percentile(at_most, total, 100),
    },
  )
}

// `at_most` has how many of the inputs don't exceed each lateness.
fn percentile(at_most: [Size], total: Int, percent: Int) -> Size {
  at_most.partition_point(count => 100 * count < percent * total)
}
