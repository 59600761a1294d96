import ./delay { Delay }
import ./game { rebuild }
import ./model { ShortWindow, messy_log, play }

test "the players to blame are those whom a plain machine has waited too long for" (
  seed: Int,
  window: ShortWindow,
  delay: Delay,
) {
  messy = messy_log(seed)
  game = rebuild(messy).with_delay(delay)
  for machine in game.machines {
    for now, turn in play(messy, game.players[machine.player], delay, game.length) {
      expect held_up_by(machine, window, now).map(player => game.players[player])
        == turn.held_up_by(window)
    }
  }
}
