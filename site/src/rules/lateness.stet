// How late one player's inputs are on one machine.
import ./feed { Feed }
import ./span { Span }

pub data Lateness { median: Size, percentile_99: Size, worst: Size }

spec fn lateness_at(feed: Feed, tick: Int) -> Int? {
  if tick < 0 or tick >= feed.inputs.size { return none }
  input = try feed.inputs[tick]
  if input.arrival <= tick { 0 } else { input.arrival - tick }
}

// How many of the inputs for the ticks in `from..to` arrive.
pub spec fn arrived(feed: Feed, from: Int, to: Int) -> Int {
  range_list(from, to).count(tick => lateness_at(feed, tick) is not none)
}

spec fn arrived_within(feed: Feed, from: Int, to: Int, most: Int) -> Int {
  range_list(from, to).count(tick => lateness_at(feed, tick) is some(late) and late <= most)
}

spec fn arrived_with(feed: Feed, from: Int, to: Int, late: Int) -> Int {
  range_list(from, to).count(tick => lateness_at(feed, tick) == late)
}

// Whether at least this share of the inputs don't exceed `late`, and that's so of no less lateness.
spec fn is_percentile(late: Int, percent: Int, feed: Feed, ticks: Span) -> Bool {
  share = percent * arrived(feed, ticks.from, ticks.to)
  100 * arrived_within(feed, ticks.from, ticks.to, late) >= share
    and 100 * arrived_within(feed, ticks.from, ticks.to, late - 1) < share
}

pub spec fn is_lateness_of(lateness: Lateness?, feed: Feed, ticks: Span) -> Bool {
  found = lateness else return arrived(feed, ticks.from, ticks.to) == 0
  is_percentile(found.median, 50, feed, ticks)
    and is_percentile(found.percentile_99, 99, feed, ticks)
    and is_percentile(found.worst, 100, feed, ticks)
}

// Whether `counts` has how many of the inputs before `end` have each lateness, and leaves none out.
spec fn are_counts(counts: [Size], feed: Feed, end: Int, width: Int) -> Bool {
  counts.size == width and every late, count in counts { count == arrived_with(feed, 0, end, late) }
}

const least_stride = 128

// A drag asks about a new patch at every step, and can't wait for all its inputs to be counted. So
// this keeps the counts as they stood every `stride` ticks.
pub type LatenessIndex {
  pub readonly feed: ProofOnly<Feed>,
  by_tick: List<Size?>,  // It's none for an input that never arrives, or is outside the log.
  stride: Size,
  checkpoints: List<List<Size>>,  // Each has how many earlier inputs have each lateness.
}
  claim @stride > 0 and @checkpoints.size == @by_tick.size / @stride + 1
  claim is_listing(@by_tick, @feed, @checkpoints[0].size)
  claim every i, counts in @checkpoints {
    are_counts(counts, @feed, i * @stride, @checkpoints[0].size)
  }

spec fn is_listing(by_tick: [Size?], feed: Feed, width: Int) -> Bool {
  by_tick.size == feed.inputs.size and every tick, item in by_tick {
    if item is some(late) {
      lateness_at(feed, tick) == late and late < width
    } else {
      lateness_at(feed, tick) is none
    }
  }
}

pub fn LatenessIndex.new(feed: Feed) -> LatenessIndex {
  claim identical(result.feed, feed)

  by_tick = List<Size?>.filled_by(
    feed.inputs.size,
    tick => feed.inputs[tick].map(input => Size(max(input.arrival - tick, 0))),
  )

  var width = 0
  for item in by_tick {
    if item is some(late) { width = max(width, late + 1) }
  }

  // A long outage makes the checkpoints wide, so they're spread out to take no more room.
  stride = max(width, least_stride)
  var checkpoints: List<List<Size>> = [List<Size>.filled(width, 0)]
  for i in 0..by_tick.size / stride {
    invariant checkpoints.size == i + 1
    invariant every j, counts in checkpoints { are_counts(counts, feed, j * stride, width) }

    checkpoints.push(counted_on(checkpoints[i], by_tick, i * stride, (i + 1) * stride))
  }

  LatenessIndex { feed: proof_only(feed), by_tick, stride, checkpoints }
}

fn counted_on(take counts: List<Size>, by_tick: [Size?], from: Size, to: Size) -> List<Size> {
  require from <= to
  claim result.size == (old counts).size
  claim every late, count in result {
    count
      == (old counts)[late] + range_list(from, to).count(tick => by_tick.get(tick) == some(late))
  }

  for tick in from..to {
    if by_tick[tick] is some(late) { counts[late] += 1 }
  }

  counts
}

fn LatenessIndex.counts_before(self, tick: Size) -> List<Size> {
  claim are_counts(result, @feed, tick, @checkpoints[0].size)

  end = min(tick, @by_tick.size)
  nearest = end / @stride
  counted_on(@checkpoints[nearest], @by_tick, nearest * @stride, end)
}

// How many of these ticks' inputs arrive, and how late they are if any do.
pub fn LatenessIndex.arrivals_in(self, ticks: Span) -> (Int, Lateness?) {
  claim result.0 == arrived(@feed, ticks.from, ticks.to) and is_lateness_of(result.1, @feed, ticks)

  before = @counts_before(ticks.from)
  var at_most = @counts_before(ticks.to), total = 0
  for late in 0..at_most.size {
    invariant total == arrived_within(@feed, ticks.from, ticks.to, late - 1)
    invariant at_most.size == before.size and every i, count in at_most {
      count
        == if i < late {
          arrived_within(@feed, ticks.from, ticks.to, i)
        } else {
          arrived_with(@feed, 0, ticks.to, i)
        }
    }

    proof counts_add_up(@feed, ticks.from, ticks.to, late)
    total += at_most[late] - before[late]
    at_most[late] = total
  }

  prove total == arrived(@feed, ticks.from, ticks.to)
  if total == 0 { return (0, none) }
  (
    total,
    Lateness {
      median: percentile(at_most, total, 50),
      percentile_99: percentile(at_most, total, 99),
      worst: percentile(at_most, total, 100),
    },
  )
}

proof fn counts_add_up(feed: Feed, from: Size, to: Size, late: Int) {
  require from <= to
  claim arrived_within(feed, from, to, late) - arrived_within(feed, from, to, late - 1)
    == arrived_with(feed, 0, to, late) - arrived_with(feed, 0, from, late)

  if from < to { counts_add_up(feed, from, to - 1, late) }
}

// `at_most` has how many of the inputs don't exceed each lateness.
fn percentile(at_most: [Size], total: Int, percent: Int) -> Size {
  at_most.partition_point(count => 100 * count < percent * total)
}
