// The cells in a row of inputs, as SVG path data.
import ../rules/verdicts { Verdict }
import ./frame { Frame, px }

// They're drawn in this order, so that the worst shows where several ticks share a pixel.
pub table Shade | label: Str {
  before_log    | "Before the log"
  after_log     | "After the log"
  punctual      | "On time"
  right         | "Late, guessed right"
  wrong         | "Guessed wrong"
  lost          | "Never arrived"
}

table shade_of(verdict: Verdict) -> Shade {
  :on_time          => :punctual
  :guessed_right    => :right
  :guessed_wrong(_) => :wrong
  :missing          => :lost
  :before_log       => :before_log
  :after_log        => :after_log
}

// A stroke along y = 0 for each tick that has this shade. Narrow ones are joined where they touch.
pub fn cell_path(verdicts: [Verdict], shade: Shade, frame: Frame) -> Text {
  ticks = frame.shown.ticks()
  gap = if frame.tick_width() >= 4.0 { 0.5 } else { 0.0 }
  var strokes = List<(F64, F64)>()
  for tick in ticks.from..min(ticks.to, verdicts.size) {
    if shade_of(verdicts[tick]) != shade { continue }
    left = frame.left(tick) + gap
    right = max(frame.left(tick + 1) - gap, left + 0.5)
    if strokes.last() is some((start, end)) and end >= left - 0.01 {
      strokes[strokes.size - 1] = (start, right)
    } else {
      strokes.push((left, right))
    }
  }

  strokes.map(((left, right)) => "M{px(left)} 0H{px(right)}").join("")
}
