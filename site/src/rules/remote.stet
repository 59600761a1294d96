import ./feed { Feed }
import ./verdicts { Verdict, judge, verdict }

// Another player, as one machine hears them.
pub type Remote {
  pub readonly key player: Size,
  pub readonly feed: Feed,
  pub readonly verdicts: List<Verdict>,
}
  // Each input is judged against what was guessed for it.
  claim @verdicts.size == @feed.inputs.size
  claim every tick in 0..@feed.inputs.size { @verdicts[tick] == verdict(@feed, tick) }

pub fn Remote.new(player: Size, feed: Feed) -> Remote {
  claim result.player == player and identical(result.feed, feed)

  // The claims about remotes would say nothing of a feed that couldn't be made into one.
  claim never panics
  claim terminates

  Remote { player, feed, verdicts: judge(feed) }
}
