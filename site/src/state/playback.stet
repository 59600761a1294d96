// Plays the match, by moving the playhead.
import ./playhead
import ./session

pub table Speed | label: Str | factor: F64 {
  crawl         | "0.05×"    | 0.05
  slow          | "0.2×"     | 0.2
  real          | "1×"       | 1.0
}

pub var is_playing = false
pub var speed = Speed.slow

// Playing from the last tick starts the match again.
pub fn toggle() {
  if not @is_playing and playhead.now == playhead.last_tick { playhead.go_to(0) }
  @is_playing = not @is_playing
}

pub fn pause() { @is_playing = false }

pub fn set_speed(chosen: Speed) { @speed = chosen }

task advance {
  run while @is_playing

  var last_frame = await Window.next_frame()
  var ticks_due = 0.0
  while playhead.now < playhead.last_tick {
    frame = await Window.next_frame()

    // A hidden tab gets no frames, so the gap is limited.
    seconds = min(frame - last_frame, 250.0) / 1000.0
    last_frame = frame
    ticks_due += seconds * F64(session.recorded.rate) * @speed.factor
    ticks = ticks_due.floor().to_int_clamped(0, playhead.last_tick)
    ticks_due -= F64(ticks)
    if ticks > 0 { playhead.step(ticks) }
  }

  pause()
}
