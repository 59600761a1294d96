// An overrun is an unbroken run of ticks on which one machine is over the window.
import ./game { Game }
import ./machine { Machine }
import ./span { Span }
import ./window { RollbackWindow, delay_needed }

// `player` is the one whose machine it's on.
pub data Overrun { player: Size, ticks: Span }

// Every machine's overruns, by machine and then in order.
pub fn find_overruns(game: Game, window: RollbackWindow) -> List<Overrun> {
  game.machines.flat_map(machine => runs_over(machine, window, game.length)
    .map(ticks => Overrun { player: machine.player, ticks }))
}

fn runs_over(machine: Machine, window: RollbackWindow, length: Size) -> List<Span> {
  var runs = List<Span>()
  for now in 0..length {
    if delay_needed(machine, window, now) == 0 { continue }
    if runs.last() is some(last) and last.to == now {
      runs[runs.size - 1] = Span { from: last.from, to: now + 1 }
    } else {
      runs.push(Span { from: now, to: now + 1 })
    }
  }

  runs
}

pub fn total_ticks(overruns: [Overrun]) -> Int { overruns.sum(overrun => overrun.ticks.size()) }

// Up to `most` of the longest. Ties go to the earlier, and then by the machine's name, since
// players are numbered in that order.
pub fn longest(overruns: [Overrun], most: Size) -> List<Overrun> {
  var ranked = overruns.sorted_by(it => (it.ticks.from - it.ticks.to, it.ticks.from, it.player))
  ranked.truncate(most)
  ranked
}

// An overrun, from the tick whose input was first waited for too long.
pub fn Overrun.with_cause(self, window: RollbackWindow) -> Span {
  Span { from: @ticks.from - window, to: @ticks.to }
}
