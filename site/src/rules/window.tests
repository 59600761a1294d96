import ../logs/log { MatchLog }
import ./delay { Delay }
import ./game { rebuild }
import ./model { ShortWindow, delay_choices, messy_log, play }

test "the players to blame are those whom a plain machine has waited too long for" (
  seed: Int,
  window: ShortWindow,
  delay: Delay,
) {
  messy = messy_log(seed)
  recorded = rebuild(messy)
  for (whom, alone) in delay_choices(recorded.players) {
    game = recorded.with_delay(delay, whom)
    for machine in game.machines {
      for now, turn in play(messy, game.players[machine.player], delay, game.length, alone: alone) {
        expect held_up_by(machine, window, now).map(player => game.players[player])
          == turn.held_up_by(window)
      }
    }
  }
}

test "stopping one link's capture sooner never brings blame, or an input that never arrives" (
  seed: Int,
  window: ShortWindow,
  pick: u16,
) {
  messy = messy_log(seed)
  last = messy.packets[Int(pick) % messy.packets.size]
  packets =
    messy.packets.filter(it => (it.from, it.to) != (last.from, last.to) or it.tick <= last.tick)
  (whole, cut) = (rebuild(messy), rebuild(MatchLog { rate: messy.rate, packets }))
  expect cut.count_inputs(it => it == :missing) <= whole.count_inputs(it => it == :missing)
  for i, machine in cut.machines {
    for now in 0..cut.length {
      blamed = held_up_by(whole.machines[i], window, now)
      expect held_up_by(machine, window, now).all(player => blamed.has(player))
    }
  }
}
