import ./delay { Delay }
import ./game { rebuild }
import ./model { ShortWindow, messy_log, play }

test "the overruns are the unbroken runs of ticks on which a plain machine is held up" (
  seed: Int,
  window: ShortWindow,
  delay: Delay,
) {
  messy = messy_log(seed)
  game = rebuild(messy).with_delay(delay)
  var expected = List<Overrun>()
  for machine in game.machines {
    turns = play(messy, game.players[machine.player], delay, game.length)
    marks = turns.map(turn => if turn.held_up_by(window).is_empty() { " " } else { "x" }).join("")
    var from = 0
    for run in marks.split(' ') {
      if run.size > 0 {
        expected.push(Overrun { player: machine.player, ticks: Span { from, to: from + run.size } })
      }

      from += run.size + 1
    }
  }

  expect find_overruns(game, window) == expected
}
