// What input delay would do to keep some ticks within the window.
import ./delay { DelayFor, max_delay }
import ./feed { never_arrives }
import ./game { Game }
import ./link_tick { LinkTick, comes_no_later, earliest }
import ./machine { Machine }
import ./span { Span }
import ./trial { Trial }
import ./window { RollbackWindow, would_be_over }

// For each delay, starting with none: on how many of these ticks each machine is over, added up.
pub fn over_by_delay(trial: Trial, window: RollbackWindow, ticks: Span) -> List<Int> {
  claim result.size == max_delay + 1
  claim every delay, count in result {
    count == trial.game.machines.sum(machine => {
      range_list(ticks.from, ticks.to)
        .count(now => would_be_over(machine, window, now, delay, trial.whom))
    })
  }

  var counts = List.filled(max_delay + 1, 0)
  for split in trial.splits {
    for now in ticks.from..ticks.to {
      needed = split.delay_needed(window, now) else counts.size
      for delay in 0..min(needed, counts.size) { counts[delay] += 1 }
    }
  }

  counts
}

// If no delay for everyone will do, that's because of a loss. One player's may also fall short
// because of another player, so no reason is given for that.
pub type Advice =
  | least_delay(ticks: Size)
  | none_will_do(loss: LinkTick)
  | none_will_do_for(player: Size)

spec fn is_within(
  machine: Machine,
  window: Int,
  from: Int,
  to: Int,
  delay: Int,
  whom: DelayFor,
) -> Bool {
  every now in from..to { not would_be_over(machine, window, now, delay, whom) }
}

// A loss is an input that never arrives.
spec fn is_lost_to(machine: Machine, loss: LinkTick) -> Bool {
  machine.player == loss.to and any remote in machine.remotes {
    remote.player == loss.from
      and remote.feed.start.tick <= loss.tick < remote.feed.end
      and remote.feed.inputs[loss.tick] is none
  }
}

spec fn precedes_losses_to(machine: Machine, loss: LinkTick) -> Bool {
  every remote in machine.remotes {
    every tick in remote.feed.start.tick..remote.feed.end {
      if remote.feed.inputs[tick] is none {
        comes_no_later(loss, LinkTick { tick, from: remote.player, to: machine.player })
      }
    }
  }
}

spec fn is_earliest_loss(game: Game, loss: LinkTick) -> Bool {
  (any machine in game.machines { is_lost_to(machine, loss) })
    and every machine in game.machines { precedes_losses_to(machine, loss) }
}

pub fn advise(trial: Trial, window: RollbackWindow, ticks: Span) -> Advice {
  // The advised delay is enough, as is any more, and no less is.
  claim every delay: Size {
    (result is :least_delay(least) and least <= delay) == every machine in trial.game.machines {
      is_within(machine, window, ticks.from, ticks.to, delay, trial.whom)
    }
  }

  // The input that's named does hold up one of these ticks.
  claim if result is :none_will_do(loss) {
    trial.whom == :everyone and is_earliest_loss(trial.game, loss) and loss.tick + window < ticks.to
  }

  claim if result is :none_will_do_for(player) { trial.whom == :only(player) }

  var least: Size = 0
  for done, split in trial.splits {
    invariant every delay: Size {
      (least <= delay) == every machine in trial.game.machines[..done] {
        is_within(machine, window, ticks.from, ticks.to, delay, trial.whom)
      }
    }

    spec before = least
    for now in ticks.from..ticks.to {
      invariant every delay: Size {
        (least <= delay)
          == (before <= delay
            and is_within(split.whole, window, ticks.from, now, delay, trial.whom))
      }

      needed = split.delay_needed(window, now) else {
        if trial.whom is :only(player) { return :none_will_do_for(player) }
        return :none_will_do(
          earliest_loss(trial.game) else panic("only a loss outlasts every delay")
        )
      }

      least = max(least, needed)
    }
  }

  :least_delay(least)
}

fn earliest_loss(game: Game) -> LinkTick? {
  claim if result is some(loss) { is_earliest_loss(game, loss) }
  claim (result is none)
    == every machine in game.machines { machine.ever_settled() == machine.tick_count() }

  earliest(game.machines.filter_map(machine => first_loss(machine)))
}

fn first_loss(machine: Machine) -> LinkTick? {
  claim (result is none) == (machine.ever_settled() == machine.tick_count())
  claim if result is some(loss) {
    is_lost_to(machine, loss) and precedes_losses_to(machine, loss)
  }

  tick = machine.ever_settled()
  senders = machine.remotes.filter_map(remote => if never_arrives(remote.feed, tick) {
    some(remote.player)
  } else {
    none
  })

  LinkTick { tick, from: try senders.min(), to: machine.player }
}
