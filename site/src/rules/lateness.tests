import ./feed { Input }

fn lateness_among(delays: [Int]) -> Lateness? {
  inputs =
    List<Input?>.filled_by(delays.size, tick => Input { buttons: "", arrival: tick + delays[tick] })
  lateness_of(Feed(inputs), Span { from: 0, to: delays.size + 1 })
}

test "a percentile is the least lateness that at least its share of the inputs don't exceed" {
  expect lateness_among([]) is none
  expect lateness_among([-3]) == Lateness { median: 0, percentile_99: 0, worst: 0 }
  expect lateness_among([9, 1, 5, 2]) == Lateness { median: 2, percentile_99: 9, worst: 9 }
  expect lateness_among([9, 1, 5]) == Lateness { median: 5, percentile_99: 9, worst: 9 }

  // One late input in a hundred is past the 99th percentile, and one in 99 isn't.
  expect lateness_among(List.filled(99, 1) + [7])?.percentile_99 == 1
  expect lateness_among(List.filled(98, 1) + [7])?.percentile_99 == 7
}
