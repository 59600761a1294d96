// The delay table asks about every delay at each step of a drag, and can't wait for the match to be
// rebuilt. So each machine is split in two, once: a part that hears the players who get the delay,
// and a part that hears the rest. Delay moves all of the first part, and none of the second.
import ./delay { Delay, DelayFor, shortened, surprises_come_sooner }
import ./feed { never_arrives }
import ./game { Game }
import ./machine { Machine, corrects_every_surprise }
import ./rewinds { Rewind, deepest_of_each_tick, has_surprise, surprises }
import ./window { RollbackWindow, delay_needed, would_be_over }

// A part is none if it would hear nobody.
pub type Split {
  pub readonly whole: ProofOnly<Machine>,
  pub readonly whom: DelayFor,
  moved: Machine?,
  unmoved: Machine?,
}
  claim is_part(@moved, @whole, @whom, true) and is_part(@unmoved, @whole, @whom, false)

spec fn is_part(part: Machine?, whole: Machine, whom: DelayFor, is_moved: Bool) -> Bool {
  (every remote in whole.remotes {
    if whom.covers(remote.player) == is_moved { part is some(found) and found.remotes.has(remote) }
  })
    and if part is some(found) {
      every remote in found.remotes {
        whole.remotes.has(remote) and whom.covers(remote.player) == is_moved
      }
    }
}

fn split_of(whole: Machine, whom: DelayFor) -> Split {
  Split {
    whole: proof_only(whole),
    whom,
    moved: part_of(whole, whom, true),
    unmoved: part_of(whole, whom, false),
  }
}

fn part_of(whole: Machine, whom: DelayFor, is_moved: Bool) -> Machine? {
  claim is_part(result, whole, whom, is_moved)

  if whole.remotes.all(remote => whom.covers(remote.player) == is_moved) { return whole }
  remotes = whole.remotes.filter(remote => whom.covers(remote.player) == is_moved)
  if remotes.is_empty() { none } else { Machine.hearing(whole.player, remotes) }
}

// The least delay for `whom` that keeps the whole machine within the window on tick `now`, if any
// does.
pub fn Split.delay_needed(self, window: RollbackWindow, now: Size) -> Size? {
  claim every delay: Size {
    (result is some(least) and least <= delay)
      == not would_be_over(@whole, window, now, delay, @whom)
  }

  claim if result is none and @whom == :everyone {
    any remote in @whole.remotes {
      any tick in 0..=now - window { never_arrives(remote.feed, tick) }
    }
  }

  if @unmoved is some(part) and delay_needed(part, window, now) != 0 { return none }
  if @moved is some(part) { delay_needed(part, window, now) } else { 0 }
}

// The whole machine's rewinds with this delay. Shortening the recorded ones wouldn't do: one that
// corrected both parts comes apart, and two others may fall on the same tick and become one.
fn Split.rewinds(self, delay: Delay) -> List<Rewind> {
  claim every played: Machine {
    if played.is_delayed_from(@whole, delay, @whom) { result == played.rewinds }
  }

  var wanted = List<Rewind>()
  if @moved is some(part) { wanted.append(shortened(part.rewinds, delay)) }
  if @unmoved is some(part) { wanted.extend(part.rewinds) }
  rewinds = deepest_of_each_tick(wanted)

  // Each of those that are wanted corrects a wrong guess, and together they correct them all.
  prove every rewind in wanted { @has_surprise_with(delay, rewind.to, rewind.at) }
  prove every tick: Size, now: Int {
    if @has_surprise_with(delay, tick, now) {
      any rewind in wanted { rewind.at == now and rewind.to <= tick }
    }
  } by {
    if @moved is some(part) and tick < now and has_surprise(part.remotes, tick, now + delay) {
      corrects_every_surprise(part, tick + 1, now + delay)
      if part.rewinds.first_where(it => it.at == now + delay and it.to <= tick) is some(recorded) {
        prove wanted.has(Rewind { at: now, to: recorded.to })
      }
    }

    if @unmoved is some(part) { corrects_every_surprise(part, tick + 1, now) }
  }

  prove every rewind: Rewind { rewinds.has(rewind) == @is_due_with(delay, rewind) }
  prove every played: Machine {
    if played.is_delayed_from(@whole, delay, @whom) { rewinds == played.rewinds }
  } by {
    prove every tick: Int, now: Int {
      has_surprise(played.remotes, tick, now) == @has_surprise_with(delay, tick, now)
    } by {
      parts_have_its_surprises(self, played, delay, tick, now)
    }

    same_members_sorted(rewinds, played.rewinds, (x, y) => x.at < y.at)
  }

  rewinds
}

spec fn Split.has_surprise_with(self, delay: Int, tick: Int, now: Int) -> Bool {
  (tick < now and @moved is some(moved) and has_surprise(moved.remotes, tick, now + delay))
    or (@unmoved is some(unmoved) and has_surprise(unmoved.remotes, tick, now))
}

spec fn Split.is_due_with(self, delay: Int, rewind: Rewind) -> Bool {
  @has_surprise_with(delay, rewind.to, rewind.at)
    and every earlier in 0..rewind.to { not @has_surprise_with(delay, earlier, rewind.at) }
}

proof fn parts_have_its_surprises(
  split: Split,
  played: Machine,
  delay: Delay,
  tick: Int,
  now: Int,
) {
  require played.is_delayed_from(split.whole, delay, split.whom)
  claim has_surprise(played.remotes, tick, now) == split.has_surprise_with(delay, tick, now)

  prove every i, remote in split.whole.remotes {
    surprises(played.remotes[i].feed, tick, now)
      == (tick < now and surprises(remote.feed, tick, now + split.whom.share(remote.player, delay)))
  } by {
    surprises_come_sooner(
      remote.feed,
      played.remotes[i].feed,
      split.whom.share(remote.player, delay),
      tick,
      now,
    )
  }
}

// A recorded match, ready to be asked what any delay for `whom` would do.
pub type Trial {
  pub readonly game: Game,
  pub readonly whom: DelayFor,
  pub readonly splits: List<Split>,
}
  claim @splits.size == @game.machines.size
  claim every i, split in @splits {
    identical(split.whole, @game.machines[i]) and split.whom == @whom
  }

pub fn Trial.new(game: Game, whom: DelayFor) -> Trial {
  claim identical(result.game, game) and result.whom == whom

  Trial { game, whom, splits: game.machines.map(machine => split_of(machine, whom)) }
}

// Every machine's rewinds with this delay.
pub fn Trial.rewinds(self, delay: Delay) -> List<Rewind> {
  // They're the very rewinds of the match that's rebuilt with it.
  claim every played: Game {
    if played.is_delayed_from(@game, delay, @whom) {
      result == played.machines.flat_map(machine => machine.rewinds)
    }
  }

  var found = List<Rewind>()
  for done, split in @splits {
    invariant every played: Game {
      if played.is_delayed_from(@game, delay, @whom) {
        found == played.machines[..done].flat_map(machine => machine.rewinds)
      }
    }

    found.append(split.rewinds(delay))
  }

  found
}
