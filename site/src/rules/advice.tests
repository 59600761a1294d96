import ../logs/log { MatchLog }
import ../logs/reader { read_log }
import ./game { rebuild }
import ./model { ShortWindow, delay_choices, messy_log, play, some_patch }

// No input of a messy log is this late.
const ample_delay = 12

fn plainly_over(
  messy: MatchLog,
  game: Game,
  window: Int,
  ticks: Span,
  delay: Int,
  alone: Text?,
) -> Int {
  game.machines.sum(machine => {
    turns = play(messy, game.players[machine.player], delay, ticks.to, alone: alone)
    turns[ticks.from..].count(turn => not turn.held_up_by(window).is_empty())
  })
}

test "the Over column and the advice are what plain machines find by trying each delay" (
  seed: Int,
  window: ShortWindow,
  pick: Int,
) {
  set_time_limit(120s)
  messy = messy_log(seed)
  game = rebuild(messy)
  ticks = some_patch(pick, game.length)
  for (whom, alone) in delay_choices(game.players) {
    trial = Trial(game, whom)
    over = List.filled_by(
      ample_delay + 1,
      delay => plainly_over(messy, game, window, ticks, delay, alone),
    )
    expect over_by_delay(trial, window, ticks) == over[..=max_delay]

    match advise(trial, window, ticks) {
      :least_delay(least) => expect over.find(0) == Int(least)
      :none_will_do_for(player) => expect not over.has(0) and alone == game.players[player]
      :none_will_do(loss) => {
        expect not over.has(0) and alone is none
        var lost = List<(Int, Text, Text)>()
        for machine in game.machines {
          to = game.players[machine.player]
          last_turn = play(messy, to, ample_delay, ticks.to)[ticks.to - 1]
          for (from, age) in last_turn.longest_waits {
            if age >= window { lost.push((ticks.to - 1 - age, from, to)) }
          }
        }

        expect lost.sorted()[0] == (loss.tick, game.players[loss.from], game.players[loss.to])
      }
    }
  }
}

test "of the losses on one tick, the first sender's is named, and then the first machine's" {
  game = rebuild(read_log("0 Bo Ana - 0\n0 Ana Bo - 0\n0 Cy Bo - 0\n0 Ana Cy - 1000"))
  expect advise(Trial(game, :everyone), 1, Span { from: 0, to: 2 })
    == :none_will_do(LinkTick { tick: 0, from: 1, to: 2 })
  both = rebuild(read_log("0 Ana Bo - lost\n0 Ana Cy - lost\n0 Bo Cy - 1000\n0 Cy Bo - 0"))
  expect advise(Trial(both, :everyone), 1, Span { from: 0, to: 2 })
    == :none_will_do(LinkTick { tick: 0, from: 0, to: 1 })
}
