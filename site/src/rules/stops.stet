// Finds the first link whose lines stop before the log's last tick.
import ./game { Game }
import ./link_tick { LinkTick, comes_no_later, earliest }
import ./machine { Machine }

// A stop is such a link's last tick.
spec fn is_stop_on(machine: Machine, stop: LinkTick) -> Bool {
  machine.player == stop.to and any remote in machine.remotes {
    remote.player == stop.from
      and stop.tick + 1 == remote.feed.end
      and remote.feed.end < remote.feed.inputs.size
  }
}

pub fn earliest_stop(game: Game) -> LinkTick? {
  claim if result is some(stop) {
    any machine in game.machines { is_stop_on(machine, stop) }
  }

  // No link stops sooner.
  claim every machine in game.machines {
    every other: LinkTick {
      if is_stop_on(machine, other) { result is some(stop) and comes_no_later(stop, other) }
    }
  }

  earliest(game.machines.flat_map(machine => stops_of(machine)))
}

fn stops_of(machine: Machine) -> List<LinkTick> {
  claim every stop: LinkTick { result.has(stop) == is_stop_on(machine, stop) }

  var stops = List<LinkTick>()
  for remote in machine.remotes {
    if remote.feed.end == remote.feed.inputs.size { continue }
    stops.push(LinkTick { tick: remote.feed.end - 1, from: remote.player, to: machine.player })
  }

  stops
}
