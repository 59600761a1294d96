import ./game { rebuild }
import ./model { messy_log, some_patch }
import ./patches { in_patch }

test "an index gives a patch the cost of the rewinds that go back into it" (seed: Int, pick: Int) {
  game = rebuild(messy_log(seed))
  index = CostIndex(game.rewinds(), game.length)
  patch = some_patch(pick, game.length)
  expect index.cost_in(patch) == cost_of(in_patch(game.rewinds(), patch))
  expect index.cost_in(Span { from: 0, to: game.length }) == cost_of(game.rewinds())
}
