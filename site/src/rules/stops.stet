// Finds the first link whose lines stop before the log's last tick.
import ./game { Game }
import ./machine { Machine }

// `tick` is the link's last. `from` and `to` are players.
pub data Stop { tick: Int, from: Size, to: Size }

spec fn is_stop_on(machine: Machine, stop: Stop) -> Bool {
  machine.player == stop.to and any remote in machine.remotes {
    remote.player == stop.from
      and stop.tick + 1 == remote.feed.end
      and remote.feed.end < remote.feed.inputs.size
  }
}

pub fn earliest_stop(game: Game) -> Stop? {
  claim if result is some(stop) {
    any machine in game.machines { is_stop_on(machine, stop) }
  }

  // No link stops sooner. Ties go by sender, and then by machine.
  claim every machine in game.machines {
    every other: Stop {
      if is_stop_on(machine, other) {
        result is some(stop)
          and (stop.tick, stop.from, stop.to) <= (other.tick, other.from, other.to)
      }
    }
  }

  game.machines
    .flat_map(machine => stops_of(machine))
    .min_by(stop => (stop.tick, stop.from, stop.to))
}

fn stops_of(machine: Machine) -> List<Stop> {
  claim every stop: Stop { result.has(stop) == is_stop_on(machine, stop) }

  var stops = List<Stop>()
  for remote in machine.remotes {
    if remote.feed.end == remote.feed.inputs.size { continue }
    stops.push(Stop { tick: remote.feed.end - 1, from: remote.player, to: machine.player })
  }

  stops
}
