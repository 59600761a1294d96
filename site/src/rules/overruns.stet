// An overrun is an unbroken run of ticks on which one machine is over the window.
import ./game { Game }
import ./machine { Machine }
import ./span { Span }
import ./window { RollbackWindow, delay_needed, is_over, ticks_over }

// `player` is the one whose machine it's on.
pub data Overrun { player: Size, ticks: Span }

// Whether a machine is over on all of these ticks, and on neither of those beside them that the
// timeline has.
spec fn is_run(ticks: Span, machine: Machine, window: Int, length: Int) -> Bool {
  ticks.to <= length
    and (every now in ticks.from..ticks.to { is_over(machine, window, now) })
    and not is_over(machine, window, ticks.from - 1)
    and (ticks.to == length or not is_over(machine, window, ticks.to))
}

spec fn is_covered(machine: Machine, overruns: [Overrun], window: Int, length: Int) -> Bool {
  every now in 0..length {
    if is_over(machine, window, now) {
      any overrun in overruns { overrun.player == machine.player and overrun.ticks.has(now) }
    }
  }
}

// This also means that none is listed twice.
spec fn is_in_order(overruns: [Overrun]) -> Bool {
  every i in 1..overruns.size {
    (a, b) = (overruns[i - 1], overruns[i])
    a.player < b.player or (a.player == b.player and a.ticks.to < b.ticks.from)
  }
}

// Every machine's overruns, by machine and then in order.
pub fn find_overruns(game: Game, window: RollbackWindow) -> List<Overrun> {
  // Each is a whole run, and every tick that's over is in one.
  claim every overrun in result {
    any machine in game.machines {
      machine.player == overrun.player and is_run(overrun.ticks, machine, window, game.length)
    }
  }

  claim every machine in game.machines { is_covered(machine, result, window, game.length) }
  claim is_in_order(result)
  claim result.sum(overrun => overrun.ticks.to - overrun.ticks.from)
    == game.machines.sum(machine => ticks_over(machine, window, 0, game.length))

  // There's always a window's worth of ticks before one, to select along with it.
  claim every overrun in result { overrun.ticks.from >= window }

  var found = List<Overrun>()
  for done, machine in game.machines {
    invariant every overrun in found {
      any earlier in game.machines[..done] {
        earlier.player == overrun.player and is_run(overrun.ticks, earlier, window, game.length)
      }
    }

    invariant every earlier in game.machines[..done] {
      is_covered(earlier, found, window, game.length)
    }

    runs = runs_over(machine, window, game.length)
    found.append(runs.map(ticks => Overrun { player: machine.player, ticks }))
  }

  found
}

fn runs_over(machine: Machine, window: RollbackWindow, length: Size) -> List<Span> {
  claim every run in result { is_run(run, machine, window, length) and run.from >= window }
  claim every now in 0..length {
    if is_over(machine, window, now) {
      any run in result { run.has(now) }
    }
  }

  claim every i in 1..result.size { result[i - 1].to < result[i].from }
  claim result.sum(run => run.to - run.from) == ticks_over(machine, window, 0, length)

  var runs = List<Span>()
  for now in 0..length {
    invariant every run in runs { is_run(run, machine, window, now) and run.from >= window }
    invariant every done in 0..now {
      if is_over(machine, window, done) {
        any run in runs { run.has(done) }
      }
    }

    invariant every i in 1..runs.size { runs[i - 1].to < runs[i].from }
    invariant runs.sum(run => run.to - run.from) == ticks_over(machine, window, 0, now)

    if delay_needed(machine, window, now) == 0 { continue }
    if runs.last() is some(last) and last.to == now {
      runs[runs.size - 1] = Span { from: last.from, to: now + 1 }
    } else {
      runs.push(Span { from: now, to: now + 1 })
    }
  }

  runs
}

pub fn total_ticks(overruns: [Overrun]) -> Int { overruns.sum(overrun => overrun.ticks.size()) }

// The longer goes first, then the earlier. Players are numbered in the order of their names.
spec fn outranks(a: Overrun, b: Overrun) -> Bool {
  (a_size, b_size) = (a.ticks.to - a.ticks.from, b.ticks.to - b.ticks.from)
  if a_size != b_size { return a_size > b_size }
  if a.ticks.from != b.ticks.from { a.ticks.from < b.ticks.from } else { a.player < b.player }
}

pub fn longest(overruns: [Overrun], most: Size) -> List<Overrun> {
  claim result.size == min(most, overruns.size)
  claim every overrun in result {
    result.count(other => other == overrun) <= overruns.count(other => other == overrun)
  }

  claim every i in 1..result.size { not outranks(result[i], result[i - 1]) }
  claim every overrun in overruns {
    result.has(overrun) or every listed in result { not outranks(overrun, listed) }
  }

  var ranked = overruns.sorted_by(it => (it.ticks.from - it.ticks.to, it.ticks.from, it.player))
  ranked.truncate(most)
  ranked
}

// An overrun, from the tick whose input was first waited for too long.
pub fn Overrun.with_cause(self, window: RollbackWindow) -> Span {
  Span { from: @ticks.from - window, to: @ticks.to }
}
