import ./feed { Input }

fn arriving(arrivals: [Int?]) -> Feed {
  Feed(arrivals.map(time => time.map(arrival => Input { buttons: "", arrival })))
}

test "a tick waits for every player, and for every earlier tick" {
  times = confirmation_times([arriving([1, 7, 3, 4]), arriving([2, 2, 2, 9])], 4)
  expect times == [2, 7, 7, 9]
  expect [1, 2, 6, 7, 9].map(now => confirmed_count(times, now)) == [0, 1, 1, 3, 4]
}

test "nothing is confirmed past an input that never arrives" {
  expect confirmation_times([arriving([1, none, 3])], 3) == [1]
}

test "a tick whose inputs come early isn't confirmed until it has run" {
  expect confirmation_times([arriving([-2, -1, 0])], 3) == [0, 1, 2]
}
