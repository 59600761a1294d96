// The marks over a machine's overruns, as SVG path data.
import ../rules/overruns { Overrun }
import ./frame { Frame, px }

const least_width = 4.0

// A box from y = 0 to `height` for each of a player's overruns that's in view. One that's too
// narrow to see is widened, and boxes are joined where they touch.
pub fn mark_path(overruns: [Overrun], player: Size, frame: Frame, height: F64) -> Text {
  shown = frame.shown.ticks()
  var boxes = List<(F64, F64)>()
  for overrun in overruns {
    ticks = overrun.ticks
    if overrun.player != player or ticks.to <= shown.from or ticks.from >= shown.to { continue }
    (left, right) = edges(frame.left(ticks.from), frame.left(ticks.to), frame.pixels)
    if boxes.last() is some((start, end)) and end >= left {
      boxes[boxes.size - 1] = (min(start, left), max(end, right))
    } else {
      boxes.push((left, right))
    }
  }

  boxes.map(((left, right)) => "M{px(left)} 0H{px(right)}V{px(height)}H{px(left)}z").join("")
}

// Cuts a box to the frame, and keeps at least the least width of it inside.
fn edges(left: F64, right: F64, pixels: F64) -> (F64, F64) {
  half = least_width / 2.0
  middle = max(min((left + right) / 2.0, pixels - half), half)
  (max(min(left, middle - half), 0.0), min(max(right, middle + half), pixels))
}
