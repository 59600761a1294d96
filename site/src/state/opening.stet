// Opening a match starts every part of the page over.
import ../logs/generator { Scenario, generate }
import ../logs/log { MatchLog }
import ./camera
import ./playback
import ./playhead
import ./selection
import ./session { Source }

pub fn open(source: Source, take opened: MatchLog) {
  session.replace_match(source, opened)
  start_over()
}

task first_look { start_over() }

// A match of a few seconds is shown whole, and a longer one at its roughest patch.
fn start_over() {
  playback.pause()
  selection.clear()
  camera.show_all()
  is_long = session.recorded.length > 4 * session.recorded.rate
  if is_long and selection.roughest.first() is some(patch) {
    selection.visit(patch)
  } else {
    playhead.go_to_deepest(camera.shown.ticks())
  }
}

pub fn open_generated(scenario: Scenario, seed: Int) {
  open(:generated(scenario, seed), generate(scenario, seed))
}
