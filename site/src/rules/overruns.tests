import ./delay { Delay }
import ./game { rebuild }
import ./model { ShortWindow, delay_choices, messy_log, play }

test "the overruns are the unbroken runs of ticks on which a plain machine is held up" (
  seed: Int,
  window: ShortWindow,
  delay: Delay,
) {
  messy = messy_log(seed)
  recorded = rebuild(messy)
  for (whom, alone) in delay_choices(recorded.players) {
    game = recorded.with_delay(delay, whom)
    var expected = List<Overrun>()
    for machine in game.machines {
      turns = play(messy, game.players[machine.player], delay, game.length, alone: alone)
      marks = turns.map(turn => if turn.held_up_by(window).is_empty() { " " } else { "x" }).join("")
      var from = 0
      for run in marks.split(' ') {
        if run.size > 0 {
          expected.push(Overrun {
            player: machine.player,
            ticks: Span { from, to: from + run.size },
          })
        }

        from += run.size + 1
      }
    }

    expect find_overruns(game, window) == expected
  }
}
