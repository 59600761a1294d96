// One player's machine, rebuilt from what it heard.
import ./confirmation { confirmation_times, confirmed_count }
import ./delay { Delay, delayed }
import ./feed { Feed }
import ./rewinds { Rewind, find_rewinds }
import ./verdicts { Verdict, judge }

// Another player, as this machine hears them.
pub data Remote { key player: Size, feed: Feed, verdicts: List<Verdict> }

pub type Machine {
  pub readonly player: Size,
  pub readonly remotes: List<Remote>,
  pub readonly rewinds: List<Rewind>,
  confirmations: List<Int>,
}

// `heard` has each of the other players, with their feed.
pub fn Machine.new(player: Size, heard: [(Size, Feed)]) -> Machine {
  feeds = heard.map(((_, feed)) => feed)
  Machine {
    player,
    remotes: heard.map(((sender, feed)) => Remote { player: sender, feed, verdicts: judge(feed) }),
    rewinds: find_rewinds(feeds),
    confirmations: confirmation_times(feeds, feeds.map(feed => feed.size).max() else 0),
  }
}

pub fn Machine.with_delay(self, delay: Delay) -> Machine {
  Machine(@player, @remotes.map(remote => (remote.player, delayed(remote.feed, delay))))
}

// How many ticks are confirmed as the machine runs tick `now`.
pub fn Machine.confirmed(self, now: Int) -> Size { confirmed_count(@confirmations, now) }
