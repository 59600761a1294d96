// The patch that's selected, and the drag that may be about to replace it.
import ../rules/overruns { Overrun, longest }
import ../rules/patches { in_patch, replays_some_of, rough_patches }
import ../rules/span { Span }
import ./camera
import ./playhead
import ./session

var chosen: Span? = none

// `end` is none until the pointer has moved far enough not to be a click.
type Drag { start: Size, end: Size? = none }

var drag: Drag? = none

pub live patch: Span? = if @drag is some(drag) and drag.end is some(end) {
  Span.between(drag.start, end)
} else {
  @chosen
}

// The patch, or the whole match if there's no patch.
pub live scope: Span = @patch else Span { from: 0, to: session.recorded.length }

pub live scope_name: Text =
  @patch.map(ticks => session.recorded.describe(ticks)) else "the whole match"

live all_rewinds = session.recorded.rewinds()

// The recorded rewinds in the patch, or all of them if there's no patch.
pub live rewinds = match @patch {
  some(ticks) => in_patch(@all_rewinds, ticks)
  none => @all_rewinds
}

// Whether there's a patch, and any recorded rewind replays some of it.
pub live is_replayed = @patch is some(ticks) and replays_some_of(@all_rewinds, ticks)

// A click selects two seconds, or a quarter of a short match.
live usual_size: Size = min(2 * session.recorded.rate, session.recorded.length.ceil_div(4))

pub live roughest = rough_patches(@all_rewinds, session.recorded.length, @usual_size, 5)

pub live longest_overruns = longest(session.overruns, 5)

pub fn select(ticks: Span) {
  @drag = none
  @chosen = ticks
}

// These each move one end of the patch. If that passes the other end, just `tick` is selected.
pub fn start_at(tick: Size) {
  select(Span { from: tick, to: max(@chosen?.to else 0, tick + 1) })
}

pub fn end_at(tick: Size) {
  select(Span { from: min(@chosen?.from else tick, tick), to: tick + 1 })
}

// Selects a patch, brings it into view, and inspects its deepest rewind.
pub fn visit(ticks: Span) {
  select(ticks)
  playhead.go_to_deepest(ticks)
  camera.show(ticks)

  // A deep rewind may come well after the patch that it goes back into.
  if not camera.is_in_view(playhead.now) { camera.show(Span.between(ticks.from, playhead.now)) }
}

// Selects an overrun and the window before it, brings those into view, and inspects its first tick.
pub fn visit_overrun(overrun: Overrun) {
  ticks = overrun.with_cause(session.rollback_window)
  select(ticks)
  playhead.go_to(overrun.ticks.from)
  camera.show(ticks)
}

pub fn clear() {
  @drag = none
  @chosen = none
}

pub fn begin_drag(tick: Size) { @drag = Drag { start: tick } }

pub fn drag_to(tick: Size) {
  if edit @drag is some(drag) { drag.end = tick }
}

pub fn finish_drag() {
  ended = @drag else return
  visit(match ended.end {
    some(end) => Span.between(ended.start, end)
    none => Span.around(ended.start, @usual_size, session.recorded.length)
  })
}

pub fn cancel_drag() { @drag = none }

// Gives up the drag if there is one, and otherwise the selection.
pub fn back_out() {
  if @drag is none { clear() } else { cancel_drag() }
}
