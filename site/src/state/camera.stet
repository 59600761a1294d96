// Which ticks the timeline shows.
import extra/gestures { Motion }
import ../drawing/viewport { Viewport }
import ../rules/span { Span }
import ./session

pub var shown = Viewport.whole(session.recorded.length)

pub fn show_all() { @shown = Viewport.whole(session.recorded.length) }

// Shows some ticks, with a margin on each side.
pub fn show(ticks: Span) {
  margin = max(F64(ticks.size()) / 12.0, 4.0)
  @shown =
    Viewport(F64(ticks.from) - margin, F64(ticks.size()) + 2.0 * margin, session.recorded.length)
}

// Zooms about `tick` if that's in view, and otherwise about the middle.
pub fn zoom(factor: F64, tick: Size) {
  anchor = @shown.fraction_at(F64(tick) + 0.5)
  @shown = @shown.zoomed(factor, if 0.0 <= anchor <= 1.0 { anchor } else { 0.5 })
}

// Follows a drag, a pinch or the wheel, over a timeline that's `pixels` wide.
pub fn follow(motion: Motion, pixels: F64) {
  @shown = @shown.panned(-motion.dx / pixels).zoomed(motion.scale, motion.x / pixels)
}

pub fn is_in_view(tick: Size) -> Bool { 0.0 <= @shown.fraction_at(F64(tick) + 0.5) <= 1.0 }

pub fn bring_into_view(tick: Size) {
  if is_in_view(tick) { return }
  @shown = Viewport(F64(tick) - @shown.width / 2.0, @shown.width, session.recorded.length)
}
