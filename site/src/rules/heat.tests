const overlapping = [Rewind { at: 3, to: 1 }, Rewind { at: 5, to: 2 }]

test "a rewind replays the ticks from its target up to the one before its own" {
  expect replay_counts(overlapping, 7) == [0, 1, 2, 1, 1, 0, 0]
}

test "a stripe's level goes by the replays for each of its ticks" {
  expect stripes(overlapping, 12, 3)
    == [Stripe { from: 0, to: 4, level: 4 }, Stripe { from: 4, to: 8, level: 1 }]
  expect [1, 2, 3, 12, 13, 99].map(replays => level(replays, 8)) == [1, 1, 2, 6, 7, 7]
}
