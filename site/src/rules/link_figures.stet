// How each link did in some ticks. A link is what one player sends to one machine.
import ./feed { never_arrives }
import ./game { Game }
import ./lateness { Lateness, lateness_of }
import ./machine { Machine }
import ./span { Span }
import ./window { RollbackWindow, ticks_to_blame }

// `from` and `to` are players.
pub data LinkFigures {
  from: Size,
  to: Size,
  lateness: Lateness?,
  never_arrived: Int,
  to_blame: Int,
}

// The most blamed comes first, with ties by sender and then by machine.
pub fn link_figures(game: Game, window: RollbackWindow, ticks: Span) -> List<LinkFigures> {
  var links = List<LinkFigures>()
  for machine in game.machines {
    for row in 0..machine.remotes.size { links.push(figures_of(machine, row, window, ticks)) }
  }

  links.sort_by(link => (-link.to_blame, link.from, link.to))
  links
}

fn figures_of(machine: Machine, row: Size, window: RollbackWindow, ticks: Span) -> LinkFigures {
  remote = machine.remotes[row]
  var never_arrived = 0
  for tick in max(ticks.from, machine.ever_confirmed())..ticks.to {
    if never_arrives(remote.feed, tick) { never_arrived += 1 }
  }

  LinkFigures {
    from: remote.player,
    to: machine.player,
    lateness: lateness_of(remote.feed, ticks),
    never_arrived,
    to_blame: ticks_to_blame(machine, row, window, ticks),
  }
}
