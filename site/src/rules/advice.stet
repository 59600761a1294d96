// What input delay would do to keep some ticks within the window.
import ./delay { max_delay }
import ./feed { never_arrives }
import ./game { Game }
import ./span { Span }
import ./window { RollbackWindow, delay_needed }

// For each delay, starting with none: on how many of these ticks each machine is over, added up.
pub fn over_by_delay(game: Game, window: RollbackWindow, ticks: Span) -> List<Int> {
  var counts = List.filled(max_delay + 1, 0)
  for machine in game.machines {
    for now in ticks.from..ticks.to {
      needed = delay_needed(machine, window, now) else counts.size
      for delay in 0..min(needed, counts.size) { counts[delay] += 1 }
    }
  }

  counts
}

// An input that never arrives. `from` and `to` are players.
pub data Loss { tick: Size, from: Size, to: Size }

pub type Advice = least_delay(ticks: Size) | hopeless(loss: Loss)

pub fn advise(game: Game, window: RollbackWindow, ticks: Span) -> Advice {
  var least: Size = 0
  for machine in game.machines {
    for now in ticks.from..ticks.to {
      needed = delay_needed(machine, window, now)
        else return :hopeless(earliest_loss(game) else panic("only a loss outlasts every delay"))

      least = max(least, needed)
    }
  }

  :least_delay(least)
}

// Ties go by sender, and then by machine.
fn earliest_loss(game: Game) -> Loss? {
  var losses = List<Loss>()
  for machine in game.machines {
    tick = machine.ever_confirmed()
    for remote in machine.remotes {
      if never_arrives(remote.feed, tick) {
        losses.push(Loss { tick, from: remote.player, to: machine.player })
      }
    }
  }

  losses.min_by(loss => (loss.tick, loss.from, loss.to))
}
