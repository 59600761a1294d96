// The part of a match that the timeline shows. It's measured in ticks, which may be cut at its
// edges.
import ../rules/span { Span }

const fewest_ticks = 6.0

pub type Viewport { pub readonly start: F64, pub readonly width: F64, length: Size }

// A viewport is moved and resized as far as it takes to stay inside the match.
pub fn Viewport.new(start: F64, width: F64, length: Size) -> Viewport {
  fitted = fit_width(width, length)
  Viewport { start: start.clamp(0.0, F64(length) - fitted), width: fitted, length }
}

fn fit_width(width: F64, length: Size) -> F64 { min(max(width, fewest_ticks), F64(length)) }

pub fn Viewport.whole(length: Size) -> Viewport { Viewport(0.0, F64(length), length) }

pub fn Viewport.can_zoom_in(self) -> Bool { @width > fewest_ticks }

pub fn Viewport.can_zoom_out(self) -> Bool { @width < F64(@length) }

// `anchor` is a fraction of the way across, and what's there stays there.
pub fn Viewport.zoomed(self, factor: F64, anchor: F64) -> Viewport {
  width = fit_width(@width / factor, @length)
  Viewport(@start + (@width - width) * anchor, width, @length)
}

pub fn Viewport.panned(self, fraction: F64) -> Viewport {
  Viewport(@start + fraction * @width, @width, @length)
}

// The tick at a fraction of the way across, or the nearest one that the match has.
pub fn Viewport.tick_at(self, fraction: F64) -> Size {
  (@start + fraction * @width).floor().to_int_clamped(0, @length - 1)
}

pub fn Viewport.fraction_at(self, tick: F64) -> F64 { (tick - @start) / @width }

// The ticks that show, even in part.
pub fn Viewport.ticks(self) -> Span {
  Span { from: @tick_at(0.0), to: (@start + @width).ceil().to_int_clamped(1, @length) }
}
