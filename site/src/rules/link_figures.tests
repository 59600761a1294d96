import ./delay { Delay }
import ./game { rebuild }
import ./model { ShortWindow, delay_choices, messy_log, play, some_patch }

fn plain_percentile(values: [Size], percent: Int) -> Size {
  values.filter(value => 100 * values.count(other => other <= value) >= percent * values.size).min()
    else panic("there are some values")
}

test "each link's figures are those that a plain machine sees" (
  seed: Int,
  window: ShortWindow,
  delay: Delay,
  pick: Int,
) {
  messy = messy_log(seed)
  recorded = rebuild(messy)
  for (whom, alone) in delay_choices(recorded.players) {
    game = recorded.with_delay(delay, whom)
    ticks = some_patch(pick, game.length)
    var expected = List<LinkFigures>()
    for from, sender in game.players {
      for to in game.machines.map(machine => machine.player).filter(player => player != from) {
        turns = play(messy, game.players[to], delay, game.length, alone: alone)
        var waits = List<Size>(), never_arrived = 0
        for tick in ticks.from..min(ticks.to, messy.end_tick() - messy.first_tick()) {
          if turns[0].is_before_log(sender, tick) or turns[0].is_after_log(sender, tick) {
            continue
          }

          match turns[tick..].find_where(turn => turn.known.has((sender, tick))) {
            some(wait) => waits.push(wait)
            none => never_arrived += 1
          }
        }

        lateness = waits.max().map(worst => Lateness {
          median: plain_percentile(waits, 50),
          percentile_99: plain_percentile(waits, 99),
          worst,
        })

        to_blame = turns[ticks.from..ticks.to].count(turn => turn.held_up_by(window).has(sender))
        expected.push(LinkFigures { from, to, lateness, never_arrived, to_blame })
      }
    }

    expect link_figures(index_links(game, window), ticks)
      == expected.sorted_by(link => -link.to_blame)
  }
}
