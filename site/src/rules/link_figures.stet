// How each link did in some ticks. A link is what one player sends to one machine.
import ./game { Game }
import ./lateness { Lateness, LatenessIndex }
import ./span { Span }
import ./window { RollbackWindow, blame_before }

// `from` and `to` are players.
pub data LinkFigures {
  from: Size,
  to: Size,
  lateness: Lateness?,
  never_arrived: Int,
  to_blame: Int,
}

// What's worked out once for a link, so that its figures for any patch are quick to find.
pub type LinkIndex {
  from: Size,
  to: Size,
  first_tick: Size,
  end_tick: Size,
  lateness: LatenessIndex,
  blame_before: List<Size>,
}

pub fn index_links(game: Game, window: RollbackWindow) -> List<LinkIndex> {
  game.machines.flat_map(machine => machine.remotes.map(remote => LinkIndex {
    from: remote.player,
    to: machine.player,
    first_tick: remote.feed.start.tick,
    end_tick: remote.feed.inputs.size,
    lateness: LatenessIndex(remote.feed),
    blame_before: blame_before(remote.feed, window, game.length),
  }))
}

fn LinkIndex.figures(self, ticks: Span) -> LinkFigures {
  (arrived, lateness) = @lateness.arrivals_in(ticks)
  sent = max(min(ticks.to, @end_tick) - max(ticks.from, @first_tick), 0)
  LinkFigures {
    from: @from,
    to: @to,
    lateness,
    never_arrived: sent - arrived,
    to_blame: @blame_before[ticks.to] - @blame_before[ticks.from],
  }
}

// The most blamed comes first, with ties by sender and then by machine.
pub fn link_figures(links: [LinkIndex], ticks: Span) -> List<LinkFigures> {
  links.map(link => link.figures(ticks)).sorted_by(it => (-it.to_blame, it.from, it.to))
}
