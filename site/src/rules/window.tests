import ./delay { Delay }
import ./game { rebuild }
import ./model { ShortWindow, delay_choices, messy_log, play }

test "the players to blame are those whom a plain machine has waited too long for" (
  seed: Int,
  window: ShortWindow,
  delay: Delay,
) {
  messy = messy_log(seed)
  recorded = rebuild(messy)
  for (whom, alone) in delay_choices(recorded.players) {
    game = recorded.with_delay(delay, whom)
    for machine in game.machines {
      for now, turn in play(messy, game.players[machine.player], delay, game.length, alone: alone) {
        expect held_up_by(machine, window, now).map(player => game.players[player])
          == turn.held_up_by(window)
      }
    }
  }
}
