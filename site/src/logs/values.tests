import ./log { arrival_tick }

test "there are several ways to hold nothing" {
  expect read_buttons(each("", "-", "0", "0x0000", "None")) == ""
  expect read_buttons("0x0010") == "0x0010"
}

test "a mask of zeros is nothing held, even in capitals" {
  expect read_buttons("0X00") == ""
  expect read_buttons("0B00") == "0B00"  // That's hex with no prefix, as likely as it's binary.
}

test "an input that arrives a hair before its tick starts isn't rounded into being late" {
  expect read_arrival("16.6666", 1).map(us => arrival_tick(us, 60)) == 1
}

// Any time within a hundred seconds of tick 0.
type Time = Int where -100_000_000 <= it <= 100_000_000

test "a time is read as the microsecond that it's in" (us: Time, digits: u16) {
  ns = 1000 * us + Int(digits) % 1000
  sign = if ns < 0 { "-" } else { "" }
  field = "{sign}{ns.abs() / 1_000_000}.{(ns.abs() % 1_000_000).zero_pad(6)}"
  expect read_arrival(field, 1) == us
}

test "a tick's start, as a program prints it, is in time for that tick" (rate: Rate, tick: u16) {
  start = "{F64(tick) * 1000.0 / F64(rate)}"
  expect read_arrival(start, 1).map(us => arrival_tick(us, rate)) == Int(tick)
}
