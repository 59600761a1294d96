import ../rules/game { rebuild }
import ./reader { read_log }

test "a seed repeats its match, and the next seed gives another" {
  expect generate(:wifi, 1) == generate(:wifi, 1)
  expect generate(:wifi, 1) != generate(:wifi, 2)
}

test "a generated match is a valid log, has rough patches, and ends up confirmed" {
  scenario = Scenario.all[each(0..4)]
  made = generate(scenario, 1)
  expect read_log(made.to_text()) == made

  game = rebuild(made)
  expect game.machines.size == scenario.players
  for machine in game.machines {
    expect machine.rewinds.any(rewind => rewind.depth() >= 6)
    expect machine.confirmed(game.length - 1) == 3600
  }
}
