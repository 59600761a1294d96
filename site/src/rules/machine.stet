// One player's machine, rebuilt from what it heard. The brief's rules are stated here, as claims of
// its type, so they hold for every machine that the page can draw, however it was made. The claims
// of the functions that build it are steps toward these, and whole_log.stet carries them back to a
// log's lines.
import ./confirmation { confirmed_count, is_confirmed, is_settled, settled_count, settling_times }
import ./delay {
  Delay, DelayFor, delayed, is_delayed, shortened, guesses_are_the_same, surprises_come_sooner,
}
import ./feed { Feed, belief, never_arrives }
import ./remote { Remote }
import ./rewinds { Rewind, find_rewinds, has_surprise, surprises }

pub type Machine {
  pub readonly player: Size,
  pub readonly remotes: List<Remote>,
  pub readonly rewinds: List<Rewind>,
  settlements: List<Int>,
  earliest_end: Size,
}
  claim @remotes.size > 0
  claim every remote in @remotes { remote.feed.inputs.size == @remotes[0].feed.inputs.size }

  // It makes every rewind that's due, and no other. They're in order, and none is listed twice.
  claim every rewind: Rewind { @rewinds.has(rewind) == is_due(@remotes, rewind) }
  claim every i in 1..@rewinds.size { @rewinds[i - 1].at < @rewinds[i].at }

  // It settles each tick as soon as it may, and no sooner.
  claim every tick: Size, now: Int {
    (tick < @settlements.size and @settlements[tick] <= now) == is_settled(@remotes, tick, now)
  }
  claim every remote in @remotes { @earliest_end <= remote.feed.end }
  claim any remote in @remotes { @earliest_end == remote.feed.end }

// A rewind is due when a late input differs from its guess, and goes to the earliest such tick.
pub spec fn is_due(remotes: [Remote], rewind: Rewind) -> Bool {
  has_surprise(remotes, rewind.to, rewind.at)
    and every earlier in 0..rewind.to { not has_surprise(remotes, earlier, rewind.at) }
}

// `heard` has each of the other players, with their feed.
pub fn Machine.new(player: Size, heard: [(Size, Feed)]) -> Machine {
  require heard.size > 0
  proved require every (_, feed) in heard { feed.inputs.size == heard[0].1.inputs.size }
  claim result.player == player and result.remotes.size == heard.size
  claim every i, remote in result.remotes { (remote.player, remote.feed) == heard[i] }

  Machine.hearing(player, heard.map(((sender, feed)) => Remote(sender, feed)))
}

pub fn Machine.hearing(player: Size, take remotes: List<Remote>) -> Machine {
  require remotes.size > 0
  proved require every remote in remotes { remote.feed.inputs.size == remotes[0].feed.inputs.size }
  claim result.player == player and identical(result.remotes, remotes)

  Machine {
    player,
    rewinds: find_rewinds(remotes),
    settlements: settling_times(remotes, remotes[0].feed.inputs.size),
    earliest_end: remotes.map(remote => remote.feed.end).min() else panic("it hears someone"),
    remotes,
  }
}

pub fn Machine.with_delay(self, delay: Delay, whom: DelayFor) -> Machine {
  claim result.is_delayed_from(self, delay, whom)

  Machine(@player, @remotes.map(remote => {
    (remote.player, delayed(remote.feed, if whom.covers(remote.player) { delay } else { 0 }))
  }))
}

// Whether this is the same machine as `recorded`, with the inputs of `whom` arriving `delay` ticks
// sooner.
pub spec fn Machine.is_delayed_from(self, recorded: Machine, delay: Int, whom: DelayFor) -> Bool {
  @player == recorded.player
    and @remotes.size == recorded.remotes.size
    and every i, remote in @remotes {
      remote.player == recorded.remotes[i].player
        and is_delayed(remote.feed, recorded.remotes[i].feed, whom.share(remote.player, delay))
    }
}

// How many ticks are confirmed as the machine runs tick `now`.
pub fn Machine.confirmed(self, now: Int) -> Size {
  claim every tick: Size { (tick < result) == is_confirmed(@remotes, tick, now) }

  confirmed_count(@settlements, @earliest_end, now)
}

// How many ticks are settled as the machine runs tick `now`. If it's waiting for any, the oldest is
// the next.
pub fn Machine.settled(self, now: Int) -> Size {
  claim every tick: Size { (tick < result) == is_settled(@remotes, tick, now) }

  settled_count(@settlements, now)
}

// When a tick is settled, if it ever is.
pub fn Machine.settled_at(self, tick: Size) -> Int? {
  claim every now: Int {
    (result is some(time) and time <= now) == is_settled(@remotes, tick, now)
  }

  @settlements.get(tick)
}

// How many ticks are settled in the end.
pub fn Machine.ever_settled(self) -> Size {
  // That's every tick up to the first with an input that never arrives.
  claim every remote in @remotes {
    every tick in 0..result { not never_arrives(remote.feed, tick) }
  }

  claim result == @tick_count() or any remote in @remotes { never_arrives(remote.feed, result) }

  prove every tick: Size {
    (tick < @settlements.size) == is_settled(@remotes, tick, Int.max_value())
  }

  @settlements.size
}

// How many ticks the log has. The timeline may run on past them.
pub fn Machine.tick_count(self) -> Size { @remotes[0].feed.inputs.size }

// How many of the ticks that it has run aren't confirmed, or 0 once it has confirmed the log's
// last.
pub fn Machine.unconfirmed(self, now: Size) -> Int {
  confirmed = @confirmed(now)
  if confirmed == @tick_count() { 0 } else { now + 1 - confirmed }
}

// A game throws away its saved states up to the confirmed tick, so no rewind may ever need one.
pub proof fn never_rewinds_into_the_confirmed(machine: Machine, now: Int) {
  claim every rewind in machine.rewinds {
    if rewind.at > now { rewind.to >= machine.confirmed(now) }
  }
}

// No wrong guess about a tick before `end` is left standing.
pub proof fn corrects_every_surprise(machine: Machine, end: Size, now: Int) {
  claim every tick in 0..end {
    if has_surprise(machine.remotes, tick, now) {
      any rewind in machine.rewinds { rewind.at == now and rewind.to <= tick }
    }
  }

  if end > 0 { corrects_every_surprise(machine, end - 1, now) }
}

// Whoever gets the delay, each rewind stands for one that was recorded no sooner.
pub proof fn delay_postpones_no_rewind(
  recorded: Machine,
  played: Machine,
  delay: Delay,
  whom: DelayFor,
  rewind: Rewind,
) {
  require played.is_delayed_from(recorded, delay, whom) and played.rewinds.has(rewind)
  claim any original in recorded.rewinds { original.at >= rewind.at }

  if played.remotes.find_where(it => surprises(it.feed, rewind.to, rewind.at)) is some(i) {
    sooner = whom.share(played.remotes[i].player, delay)
    surprises_come_sooner(
      recorded.remotes[i].feed,
      played.remotes[i].feed,
      sooner,
      rewind.to,
      rewind.at,
    )
    corrects_every_surprise(recorded, rewind.to + 1, rewind.at + sooner)
  }
}

// With delay for everyone, the delay table shortens the recorded rewinds. That isn't an estimate:
// it gives the very rewinds of the machine that the timeline rebuilds with the delay.
pub proof fn delay_shortens_its_rewinds(
  recorded: Machine,
  played: Machine,
  delay: Delay,
  rewind: Rewind,
) {
  require played.is_delayed_from(recorded, delay, :everyone)
  claim played.rewinds.has(rewind) == shortened(recorded.rewinds, delay).has(rewind)

  prove every i, remote in played.remotes {
    every tick in 0..rewind.at {
      surprises(remote.feed, tick, rewind.at)
        == surprises(recorded.remotes[i].feed, tick, rewind.at + delay)
    }
  } by {
    guesses_are_the_same(recorded.remotes[i].feed, remote.feed, delay, tick, rewind.at - 1)
  }

  prove every tick in 0..rewind.at {
    has_surprise(played.remotes, tick, rewind.at)
      == has_surprise(recorded.remotes, tick, rewind.at + delay)
  }
}

// The harm in delaying one player would be to touch another. Their inputs arrive when they did, and
// get the same guesses and verdicts.
pub proof fn other_players_are_untouched(
  recorded: Machine,
  played: Machine,
  delay: Delay,
  chosen: Size,
  row: Size,
) {
  require played.is_delayed_from(recorded, delay, :only(chosen))
  require row < recorded.remotes.size and recorded.remotes[row].player != chosen

  spec before = recorded.remotes[row]
  spec after = played.remotes[row]
  claim after.feed == before.feed and after.verdicts == before.verdicts
  claim every tick: Int, now: Int {
    belief(after.feed, tick, now) == belief(before.feed, tick, now)
  }
}

// The claims of Machine leave nothing open: what a machine hears decides all the rest of it.
pub proof fn feeds_settle_the_machine(a: Machine, b: Machine) {
  require a.player == b.player and a.remotes.size == b.remotes.size
  require every i, remote in a.remotes {
    remote.player == b.remotes[i].player and remote.feed == b.remotes[i].feed
  }

  claim identical(a, b)

  same_members_sorted(a.rewinds, b.rewinds, (x, y) => x.at < y.at)
  prove every tick, time in a.settlements { is_settled(b.remotes, tick, time) }
  prove every tick, time in b.settlements { is_settled(a.remotes, tick, time) }
}

// Where its links end changes none of a machine's guesses, rewinds or confirmed ticks.
pub proof fn ends_change_no_history(a: Machine, b: Machine) {
  require a.remotes.size == b.remotes.size
  require every i, remote in a.remotes {
    remote.feed.start == b.remotes[i].feed.start and remote.feed.inputs == b.remotes[i].feed.inputs
  }

  claim every i, remote in a.remotes {
    every tick: Int, now: Int {
      belief(remote.feed, tick, now) == belief(b.remotes[i].feed, tick, now)
    }
  }

  claim a.rewinds == b.rewinds
  claim every now: Int { a.confirmed(now) == b.confirmed(now) }

  same_members_sorted(a.rewinds, b.rewinds, (x, y) => x.at < y.at)
}
