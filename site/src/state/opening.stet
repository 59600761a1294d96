// Opening a match starts every part of the page over.
import ../logs/generator { Scenario, generate }
import ../logs/log { MatchLog }
import ./camera
import ./session { Source }

pub fn open(source: Source, take opened: MatchLog) {
  session.replace_match(source, opened)
  camera.show_all()
}

pub fn open_generated(scenario: Scenario, seed: Int) {
  open(:generated(scenario, seed), generate(scenario, seed))
}
