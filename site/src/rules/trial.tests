import ../logs/reader { read_log }
import ./game { rebuild }
import ./model { delay_choices, messy_log, play }

test "a trial's rewinds are those of plain machines that play with the delay" (
  seed: Int,
  delay: Delay,
) {
  messy = messy_log(seed)
  game = rebuild(messy)
  for (whom, alone) in delay_choices(game.players) {
    var expected = List<Rewind>()
    for machine in game.machines {
      for now, turn in play(messy, game.players[machine.player], delay, game.length, alone: alone) {
        if turn.wrong.first() is some(first) { expected.push(Rewind { at: now, to: first.tick }) }
      }
    }

    expect Trial(game, whom).rewinds(delay) == expected
  }
}

fn arcs_with_bo_delayed(text: Str, delay: Delay) -> List<Text> {
  Trial(rebuild(read_log(text)), :only(1)).rewinds(delay).map(it => "{it.at} to {it.to}")
}

test "one player's delay can split a rewind in two" {
  text = "rate 1000\n0 Cy Ana A 6\n3 Bo Ana A 6"
  expect arcs_with_bo_delayed(text, 0) == ["6 to 0"]
  expect arcs_with_bo_delayed(text, 1) == ["5 to 3", "6 to 0"]
  expect arcs_with_bo_delayed(text, 3) == ["6 to 0"]
}

test "it can also make two into one" {
  text = "rate 1000\n0 Bo Ana A 6\n3 Cy Ana A 5"
  expect arcs_with_bo_delayed(text, 0) == ["5 to 3", "6 to 0"]
  expect arcs_with_bo_delayed(text, 1) == ["5 to 0"]
}
