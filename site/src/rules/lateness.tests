import random
import ./feed { Input }

fn lateness_among(delays: [Int]) -> Lateness? {
  inputs =
    List<Input?>.filled_by(delays.size, tick => Input { buttons: "", arrival: tick + delays[tick] })
  LatenessIndex(Feed(inputs)).arrivals_in(Span { from: 0, to: delays.size + 1 }).1
}

test "a percentile is the least lateness that at least its share of the inputs don't exceed" {
  expect lateness_among([]) is none
  expect lateness_among([-3]) == Lateness { median: 0, percentile_99: 0, worst: 0 }
  expect lateness_among([9, 1, 5, 2]) == Lateness { median: 2, percentile_99: 9, worst: 9 }
  expect lateness_among([9, 1, 5]) == Lateness { median: 5, percentile_99: 9, worst: 9 }

  // One late input in a hundred is past the 99th percentile, and one in 99 isn't.
  expect lateness_among(List.filled(99, 1) + [7])?.percentile_99 == 1
  expect lateness_among(List.filled(98, 1) + [7])?.percentile_99 == 7
}

test "any patch of a feed with many checkpoints has the figures that sorting would give" (
  seed: Int,
) {
  var rng = random.new(seed)
  (size, most) = ([127, 128, 256, 700][rng.below(4)], [1, 9, 300][rng.below(3)])
  inputs = List<Input?>.filled_by(size, tick => {
    if rng.chance(0.1) {
      none
    } else {
      Input { buttons: "", arrival: tick + rng.below(most + 2) - 2 }
    }
  })

  index = LatenessIndex(Feed(inputs))
  for ticks in [
    Span.between(rng.below(size + 9), rng.below(size + 9)),
    Span { from: 128, to: 256 },
  ] {
    var waits = List<Size>()
    for tick, item in inputs {
      if ticks.has(tick) and item is some(input) { waits.push(max(input.arrival - tick, 0)) }
    }

    waits.sort()
    expected = waits.last().map(worst => Lateness {
      median: waits[(waits.size - 1) / 2],
      percentile_99: waits[(99 * waits.size - 1) / 100],
      worst,
    })

    expect index.arrivals_in(ticks) == (waits.size, expected)
  }
}
