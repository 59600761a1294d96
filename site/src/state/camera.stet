// Which ticks the timeline shows.
import extra/gestures { Motion }
import ../drawing/viewport { Viewport }
import ./session

pub var shown = Viewport.whole(session.recorded.length)

pub fn show_all() { @shown = Viewport.whole(session.recorded.length) }

pub fn zoom(factor: F64) { @shown = @shown.zoomed(factor, 0.5) }

// Follows a drag, a pinch or the wheel, over a timeline that's `pixels` wide.
pub fn follow(motion: Motion, pixels: F64) {
  @shown = @shown.panned(-motion.dx / pixels).zoomed(motion.scale, motion.x / pixels)
}
