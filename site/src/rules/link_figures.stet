// How each link did in some ticks. A link is what one player sends to one machine.
import ./feed { Feed }
import ./game { Game }
import ./lateness { Lateness, LatenessIndex, arrived, is_lateness_of }
import ./machine { Machine }
import ./remote { Remote }
import ./span { Span }
import ./window { RollbackWindow, blame_before, ticks_to_blame }

// `from` and `to` are players.
pub data LinkFigures {
  from: Size,
  to: Size,
  lateness: Lateness?,
  never_arrived: Int,
  to_blame: Int,
}

spec fn are_figures_of(figures: LinkFigures, feed: Feed, window: Int, ticks: Span) -> Bool {
  is_lateness_of(figures.lateness, feed, ticks)
    and figures.never_arrived == range_list(ticks.from, ticks.to).count(tick => is_lost(feed, tick))
    and figures.to_blame == ticks_to_blame(feed, window, ticks.from, ticks.to)
}

spec fn is_lost(feed: Feed, tick: Int) -> Bool {
  feed.start.tick <= tick < feed.end and feed.inputs[tick] is none
}

// What's worked out once for a link, so that its figures for any patch are quick to find.
pub type LinkIndex {
  from: Size,
  to: Size,
  window: RollbackWindow,
  link_start: Size,
  link_end: Size,
  lateness: LatenessIndex,
  blame_before: List<Size>,
}
  claim @link_start == @lateness.feed.start.tick and @link_end == @lateness.feed.end
  claim every end, total in @blame_before {
    total == ticks_to_blame(@lateness.feed, @window, 0, end)
  }

spec fn LinkIndex.is_for(self, machine: Machine, remote: Remote, window: Int) -> Bool {
  (@from, @to) == (remote.player, machine.player)
    and @window == window
    and identical(@lateness.feed, remote.feed)
}

// One for each machine and each other player.
pub fn index_links(game: Game, window: RollbackWindow) -> List<LinkIndex> {
  claim result.size == game.machines.sum(machine => machine.remotes.size)
  claim every machine in game.machines {
    every remote in machine.remotes {
      any link in result { link.is_for(machine, remote, window) }
    }
  }

  game.machines.flat_map(machine => machine.remotes.map(remote => LinkIndex {
    from: remote.player,
    to: machine.player,
    window,
    link_start: remote.feed.start.tick,
    link_end: remote.feed.end,
    lateness: LatenessIndex(remote.feed),
    blame_before: blame_before(remote.feed, window, game.length),
  }))
}

fn LinkIndex.figures(self, ticks: Span) -> LinkFigures {
  require ticks.to < @blame_before.size
  claim (result.from, result.to) == (@from, @to)
    and are_figures_of(result, @lateness.feed, @window, ticks)

  (arrivals, lateness) = @lateness.arrivals_in(ticks)
  sent = max(min(ticks.to, @link_end) - max(ticks.from, @link_start), 0)
  proof the_rest_are_lost(@lateness.feed, ticks.from, ticks.to)
  LinkFigures {
    from: @from,
    to: @to,
    lateness,
    never_arrived: sent - arrivals,
    to_blame: @blame_before[ticks.to] - @blame_before[ticks.from],
  }
}

proof fn the_rest_are_lost(feed: Feed, from: Size, to: Size) {
  require from <= to
  claim arrived(feed, from, to) + range_list(from, to).count(tick => is_lost(feed, tick))
    == max(min(to, feed.end) - max(from, feed.start.tick), 0)

  if from < to { the_rest_are_lost(feed, from, to - 1) }
}

pub fn link_figures(links: [LinkIndex], ticks: Span) -> List<LinkFigures> {
  claim result.size == links.size
  claim every link in links {
    any figures in result {
      (figures.from, figures.to) == (link.from, link.to)
        and are_figures_of(figures, link.lateness.feed, link.window, ticks)
    }
  }

  // The most blamed comes first, with ties by sender and then by machine.
  claim every i in 1..result.size {
    (a, b) = (result[i - 1], result[i])
    a.to_blame > b.to_blame or (a.to_blame == b.to_blame and (a.from, a.to) <= (b.from, b.to))
  }

  links.map(link => link.figures(ticks)).sorted_by(it => (-it.to_blame, it.from, it.to))
}
