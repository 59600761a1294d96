// The tick that's being looked at.
import ../rules/patches { in_patch }
import ../rules/span { Span }
import ./camera
import ./session

pub var now: Size = 0
pub live ticks = Span.between(@now, @now)

live rewind_ticks = session.played.rewinds().map(rewind => rewind.at).sorted()

pub live last_tick = session.recorded.length - 1
pub live previous_rewind: Int? = @rewind_ticks.last_where(tick => tick < @now)
pub live next_rewind: Int? = @rewind_ticks.first_where(tick => tick > @now)

pub fn go_to(tick: Int) {
  @now = tick.clamp(0, @last_tick)
  camera.bring_into_view(@now)
}

pub fn step(distance: Int) { go_to(@now + distance) }

pub fn leap(quarter_views: Int) {
  step(quarter_views * camera.shown.ticks().size().ceil_div(4))
}

pub fn go_to_previous_rewind() { go_to(@previous_rewind else @now) }

pub fn go_to_next_rewind() { go_to(@next_rewind else @now) }

pub fn go_to_deepest(patch: Span) {
  deepest = in_patch(session.played.rewinds(), patch).max_by(rewind => rewind.depth())
  go_to(deepest?.at else patch.from)
}

// Prefers a rewind that's within `slack` ticks, for when ticks are too narrow to aim at.
pub fn go_near(tick: Size, slack: Int) {
  nearest = @rewind_ticks.min_by(at => (at - tick).abs()) else tick
  go_to(if (nearest - tick).abs() <= slack { nearest } else { tick })
}
