// The match that's open.
import ../logs/generator { Scenario, generate }
import ../rules/game { Game, rebuild }

pub var scenario = Scenario.wifi
pub var seed = 1
pub var recorded: Game = rebuild(generate(:wifi, 1))

pub fn open_generated(chosen: Scenario, number: Int) {
  @scenario = chosen
  @seed = number
  @recorded = rebuild(generate(chosen, number))
}
