fn delivery(tick: Size, buttons: Str, arrival: Int) -> Delivery {
  Delivery { tick, input: Input { buttons, arrival } }
}

test "the copy that arrives first counts, wherever it's listed" {
  inputs = collect([delivery(1, "A", 9), delivery(1, "A", 4), delivery(1, "A", 6)], 3)
  expect inputs == [none, Input { buttons: "A", arrival: 4 }, none]
}

test "a guess repeats the nearest earlier input that has arrived" {
  feed = Feed(collect([delivery(0, "A", 2), delivery(1, "B", 9), delivery(3, "X", 5)], 5))

  expect believed(feed, 1, 1) == ""
  expect believed(feed, 2, 2) == "A"

  // Tick 3 has overtaken tick 1. It changes the guess for tick 4, but not for the ticks before it.
  expect believed(feed, 2, 5) == "A"
  expect believed(feed, 4, 5) == "X"
  expect believed(feed, 2, 9) == "B"
}
