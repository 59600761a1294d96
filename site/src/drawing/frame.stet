// Places ticks across the timeline.
import ./viewport { Viewport }

pub data Frame { shown: Viewport, pixels: F64 }

pub fn Frame.tick_width(self) -> F64 { @pixels / @shown.width }

pub fn Frame.left(self, tick: Int) -> F64 { @shown.fraction_at(F64(tick)) * @pixels }

pub fn Frame.middle(self, tick: Int) -> F64 { @left(tick) + @tick_width() / 2.0 }

// The ticks to label, at least `gap` pixels apart and clear of the edges. Each has a round number
// in the log.
pub fn Frame.marks(self, first_tick: Int, gap: F64) -> List<Int> {
  step = round_step(gap / @tick_width())
  ticks = @shown.ticks()
  var marks = List<Int>()
  var tick = (first_tick + ticks.from).ceil_div(step) * step - first_tick
  while tick < ticks.to {
    if gap / 3.0 <= @middle(tick) <= @pixels - gap / 3.0 { marks.push(tick) }
    tick += step
  }

  marks
}

// The first of 1, 2, 5, 10, 20 and so on that's large enough.
fn round_step(at_least: F64) -> Int {
  var power = 1
  loop {
    for digit in [1, 2, 5] {
      if F64(digit * power) >= at_least { return digit * power }
    }

    power *= 10
  }
}

// The first number of seconds that's large enough, and is round on a clock.
pub fn clock_step(at_least: F64) -> Int {
  for seconds in [1, 2, 5, 10, 15, 30] {
    if F64(seconds) >= at_least { return seconds }
  }

  60 * round_step(at_least / 60.0)
}

// A coordinate in a path's data.
pub fn px(value: F64) -> Text { value.to_fixed(1) }
