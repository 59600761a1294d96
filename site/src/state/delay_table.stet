// What each delay would do in the selected ticks, for whoever it's being tried on.
import ../rules/advice { Advice, advise, over_by_delay }
import ../rules/cost { Cost, CostIndex, cost_by_delay }
import ../rules/delay { Delay, max_delay }
import ../rules/trial { Trial }
import ./selection
import ./session

live trial = Trial(session.recorded, session.delay_for)

// These are only worked out once a player is chosen.
live indexes = List.filled_by(
  max_delay + 1,
  ticks => CostIndex(@trial.rewinds(Delay(ticks)), session.recorded.length),
)

// There are two routes on purpose. Delay for everyone only shortens each recorded rewind, so those
// in the selection are all that it needs. One player's can split or merge rewinds, so they're found
// afresh for each delay, and indexed to keep a drag quick. The indexes would be right for everyone
// too, but every match would then have to build them as it opens, and hold nine costs a tick.
pub live costs: List<Cost> = match session.delay_for {
  :everyone => cost_by_delay(selection.rewinds)
  :only(_) => @indexes.map(index => index.cost_in(selection.scope))
}

pub live ticks_over: List<Int> = over_by_delay(@trial, session.rollback_window, selection.scope)
pub live advice: Advice = advise(@trial, session.rollback_window, selection.scope)
