// Reads the value in one of a log's fields. `line` is the one to name if it's refused.
import unicode
import ../rules/feed { Buttons }
import ./log { Rate }
import ./problem { Problem }

// These keep the arithmetic in range. Years of play stay below them, but a Unix time doesn't.
const max_tick_number = 10_000_000_000
const max_arrival_ms = 1e11

pub fn read_rate(field: Str, earlier: Rate?, line: Size) -> Rate {
  rate = Rate.of(field.to_int() else 0)
    else fail Problem { line, message: "The rate has to be a whole number from 1 to 1000." }
  if earlier is some(other) and other != rate {
    fail Problem { line, message: "The rate was already given as {other}." }
  }

  rate
}

pub fn read_tick(field: Str, line: Size) -> Size {
  if field.to_int() is some(tick) and 0 <= tick <= max_tick_number { return tick }
  fail Problem { line, message: "“{field}” isn't a tick. Give a whole number, counting from 0." }
}

// Spells each set of buttons in one way, or "B+A" would seem to differ from a guess of "A+B".
pub fn read_buttons(field: Str) -> Buttons {
  var held = List<Str>()
  for part in field.split('+') {
    button = unicode.trim(part)
    if not means_nothing_held(button) and not held.has(button) { held.push(button) }
  }

  held.sorted().join("+")
}

// A bit mask of zeros counts, as in "0" or "0x0000".
fn means_nothing_held(button: Str) -> Bool {
  digits = button.strip_prefix("0x") else button.strip_prefix("0X") else button
  button == "-" or button.equals_no_case_ascii("none") or digits.bytes.all(digit => digit == '0')
}

pub fn read_arrival(field: Str, line: Size) -> Int? {
  if field.equals_no_case_ascii("lost") { return none }
  if field.to_float() is some(ms) and ms.abs() <= max_arrival_ms { return whole_microseconds(ms) }

  fail Problem {
    line,
    message: "“{field}” isn't an arrival time. Give milliseconds since tick 0, or “lost”.",
  }
}

// Rounds down, since rounding up could take an input past the start of its tick. `floor` won't do,
// as 1.001 * 1000.0 is just under 1001.
fn whole_microseconds(ms: F64) -> Int {
  nearest = (ms * 1000.0).round().to_int() else panic("the time is in range")
  if F64(nearest) / 1000.0 > ms { nearest - 1 } else { nearest }
}
