// The delay table asks about every delay at each step of a drag, and can't wait for the match to be
// rebuilt. So each machine is split in two, once: a part that hears the players who get the delay,
// and a part that hears the rest. Delay moves all of the first part, and none of the second.
import ./delay { Delay, DelayFor, shortened }
import ./game { Game }
import ./machine { Machine }
import ./rewinds { Rewind, deepest_of_each_tick }
import ./window { RollbackWindow, delay_needed, would_be_over }

// A part is none if it would hear nobody.
pub type Split {
  pub readonly whole: ProofOnly<Machine>,
  pub readonly whom: DelayFor,
  moved: Machine?,
  unmoved: Machine?,
}
  claim is_part(@moved, @whole, @whom, true) and is_part(@unmoved, @whole, @whom, false)

spec fn is_part(part: Machine?, whole: Machine, whom: DelayFor, is_moved: Bool) -> Bool {
  (every remote in whole.remotes {
    if whom.covers(remote.player) == is_moved { part is some(found) and found.remotes.has(remote) }
  })
    and if part is some(found) {
      every remote in found.remotes {
        whole.remotes.has(remote) and whom.covers(remote.player) == is_moved
      }
    }
}

fn split_of(whole: Machine, whom: DelayFor) -> Split {
  Split {
    whole: proof_only(whole),
    whom,
    moved: part_of(whole, whom, true),
    unmoved: part_of(whole, whom, false),
  }
}

fn part_of(whole: Machine, whom: DelayFor, is_moved: Bool) -> Machine? {
  claim is_part(result, whole, whom, is_moved)

  if whole.remotes.all(remote => whom.covers(remote.player) == is_moved) { return whole }
  remotes = whole.remotes.filter(remote => whom.covers(remote.player) == is_moved)
  if remotes.is_empty() { none } else { Machine.hearing(whole.player, remotes) }
}

// The least delay for `whom` that keeps the whole machine within the window on tick `now`, if any
// does.
pub fn Split.delay_needed(self, window: RollbackWindow, now: Size) -> Size? {
  claim every delay: Size {
    (result is some(least) and least <= delay)
      == not would_be_over(@whole, window, now, delay, @whom)
  }

  if @unmoved is some(part) and delay_needed(part, window, now) != 0 { return none }
  if @moved is some(part) { delay_needed(part, window, now) } else { 0 }
}

// The whole machine's rewinds with this delay. Shortening the recorded ones wouldn't do: one that
// corrected both parts comes apart, and two others may fall on the same tick and become one.
fn Split.rewinds(self, delay: Delay) -> List<Rewind> {
  claim every played: Machine {
    if played.is_delayed_from(@whole, delay, @whom) { result == played.rewinds }
  }

  var wanted = List<Rewind>()
  if @moved is some(part) { wanted.append(shortened(part.rewinds, delay)) }
  if @unmoved is some(part) { wanted.extend(part.rewinds) }
  deepest_of_each_tick(wanted)
}

// A recorded match, ready to be asked what any delay for `whom` would do.
pub type Trial {
  pub readonly game: Game,
  pub readonly whom: DelayFor,
  pub readonly splits: List<Split>,
}
  claim @splits.size == @game.machines.size
  claim every i, split in @splits {
    identical(split.whole, @game.machines[i]) and split.whom == @whom
  }

pub fn Trial.new(game: Game, whom: DelayFor) -> Trial {
  claim identical(result.game, game) and result.whom == whom

  Trial { game, whom, splits: game.machines.map(machine => split_of(machine, whom)) }
}

// Every machine's rewinds with this delay.
pub fn Trial.rewinds(self, delay: Delay) -> List<Rewind> {
  @splits.flat_map(split => split.rewinds(delay))
}
