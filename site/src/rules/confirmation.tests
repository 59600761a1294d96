import ./feed { Feed, Input }
import ./helpers { heard }

fn arriving(arrivals: [Int?]) -> Feed {
  Feed(arrivals.map(time => time.map(arrival => Input { buttons: "", arrival })))
}

test "a tick waits for every player, and for every earlier tick" {
  times = settling_times(heard([arriving([1, 7, 3, 4]), arriving([2, 2, 2, 9])]), 4)
  expect times == [2, 7, 7, 9]
  expect [1, 2, 6, 7, 9].map(now => confirmed_count(times, 4, now)) == [0, 1, 1, 3, 4]
}

test "nothing is confirmed past an input that never arrives" {
  expect settling_times(heard([arriving([1, none, 3])]), 3) == [1]
}

test "a tick whose inputs come early isn't confirmed until it has run" {
  expect settling_times(heard([arriving([-2, -1, 0])]), 3) == [0, 1, 2]
}

test "ticks after a feed's end are settled without it, and never confirmed" {
  stopped = Feed([Input { buttons: "", arrival: 3 }, none, none], end: 1)
  times = settling_times(heard([stopped, arriving([0, 1, 5])]), 3)
  expect times == [3, 3, 5]
  expect [2, 3, 5].map(now => confirmed_count(times, stopped.end, now)) == [0, 1, 1]
}
