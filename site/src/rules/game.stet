// A whole match, rebuilt from its log. Ticks count from 0 here, even if the log starts later.
import ../logs/log { MatchLog, Rate }
import ./delay { Delay, DelayFor }
import ./links { Links, is_feed_of }
import ./machine { Machine, delay_postpones_no_rewind }
import ./rewinds { Rewind }
import ./span { Span }
import ./verdicts { Verdict }

pub type Game {
  pub readonly rate: Rate,
  pub readonly first_tick: Size,
  pub readonly players: List<Text>,
  pub readonly machines: List<Machine>,  // Only those that the log has packets for.
  pub readonly length: Size,             // The ticks go on until the last input has arrived.
}
  // A machine's rules are about its remotes, so those have to be all of the other players.
  claim every machine in @machines { hears_everyone(machine, @players.size) }
  claim every later in 0..@machines.size {
    every earlier in 0..later { @machines[earlier].player < @machines[later].player }
  }

  // No rewind is off the end of the timeline.
  claim every machine in @machines {
    every rewind in machine.rewinds { rewind.at < @length }
  }

pub spec fn hears_everyone(machine: Machine, player_count: Int) -> Bool {
  machine.player < player_count
    and machine.remotes.size == player_count - 1
    and every i, remote in machine.remotes {
      remote.player == if i < machine.player { i } else { i + 1 }
    }
}

// There's a machine for just those players whom another has sent something, fed by its own lines.
pub spec fn Game.is_rebuilt_from(self, log: MatchLog) -> Bool {
  @rate == log.rate
    and @first_tick == log.first_tick()
    and log.has_players(@players)
    and @length == max(log.end_tick() - @first_tick, last_arrival(@machines) + 1)
    and (every machine in @machines { is_fed_by(machine, log, @players) })
    and every player, name in @players {
      (any machine in @machines { machine.player == player }) == is_sent_to(log, name)
    }
}

pub fn rebuild(log: MatchLog) -> Game {
  claim result.is_rebuilt_from(log)

  players = log.players()
  links = Links(log)
  var machines = List<Machine>()
  for player in 0..players.size {
    if machine_of(player, players, links) is some(machine) { machines.push(machine) }
  }

  length = max(links.tick_count, last_arrival(machines) + 1)
  Game { rate: log.rate, first_tick: links.first_tick, players, machines, length }
}

fn machine_of(player: Size, players: [Text], links: Links) -> Machine? {
  spec log = links.source
  require player < players.size
  proved require every packet in log.packets { players.has(packet.from) }
  claim (result is not none) == is_sent_to(log, players[player])
  claim if result is some(machine) {
    machine.player == player
      and hears_everyone(machine, players.size)
      and is_fed_by(machine, log, players)
  }

  name = players[player]
  if not players.any(sender => sender != name and links.has((sender, name))) { return none }
  others = List.filled_by(players.size - 1, i => Size(if i < player { i } else { i + 1 }))
  Machine(player, others.map(other => (other, links.feed((players[other], name)))))
}

pub spec fn is_sent_to(log: MatchLog, name: Str) -> Bool {
  any packet in log.packets { packet.to == name and packet.from != name }
}

// Whether each of a machine's feeds is made of the log's lines from that player to this one.
pub spec fn is_fed_by(machine: Machine, log: MatchLog, players: [Text]) -> Bool {
  machine.player < players.size and every remote in machine.remotes {
    remote.player < players.size
      and remote.feed.inputs.size == log.end_tick() - log.first_tick()
      and is_feed_of(
        remote.feed,
        log,
        log.first_tick(),
        (players[remote.player], players[machine.player]),
      )
  }
}

fn last_arrival(machines: [Machine]) -> Int {
  claim every machine in machines {
    every remote in machine.remotes {
      every item in remote.feed.inputs {
        if item is some(input) { input.arrival <= result }
      }
    }
  }

  claim result == 0
    or result > 0 and any machine in machines {
      any remote in machine.remotes {
        any item in remote.feed.inputs { item?.arrival == result }
      }
    }

  var last = 0
  for machine in machines {
    for remote in machine.remotes {
      for item in remote.feed.inputs { last = max(last, item?.arrival else 0) }
    }
  }

  last
}

// The same match, played with more input delay.
pub fn Game.with_delay(self, delay: Delay, whom: DelayFor) -> Game {
  claim result.rate == @rate and result.first_tick == @first_tick and result.length == @length
  claim result.players == @players and result.is_delayed_from(self, delay, whom)

  machines = @machines.map(machine => machine.with_delay(delay, whom))
  prove every i, machine in machines {
    every rewind in machine.rewinds { rewind.at < @length }
  } by {
    delay_postpones_no_rewind(@machines[i], machine, delay, whom, rewind)
  }

  Game { ..self, machines }
}

pub spec fn Game.is_delayed_from(self, recorded: Game, delay: Int, whom: DelayFor) -> Bool {
  @machines.size == recorded.machines.size
    and every i, machine in @machines { machine.is_delayed_from(recorded.machines[i], delay, whom) }
}

// Every machine's rewinds.
pub fn Game.rewinds(self) -> List<Rewind> {
  // A rewind that several machines make is listed once for each of them.
  claim every rewind: Rewind {
    result.count(other => other == rewind)
      == @machines.count(machine => machine.rewinds.has(rewind))
  }

  @machines.flat_map(machine => machine.rewinds)
}

// How many inputs got such a verdict, over all the machines.
pub fn Game.count_inputs(self, counts: fn(Verdict) -> Bool) -> Int {
  @machines.sum(machine => machine.remotes.sum(remote => remote.verdicts.count(counts)))
}

// A tick's number in the log.
pub fn Game.number(self, tick: Int) -> Int { @first_tick + tick }

pub fn Game.milliseconds(self, ticks: Int) -> F64 { F64(ticks) * 1000.0 / F64(@rate) }

pub fn Game.describe(self, ticks: Span) -> Text {
  if ticks.size() == 1 { return "tick {@number(ticks.from)}" }
  "ticks {@number(ticks.from)}–{@number(ticks.to - 1)}"
}

// When a tick starts, as in "1:05".
pub fn Game.clock(self, tick: Int) -> Text {
  seconds = @number(tick) / @rate
  "{seconds / 60}:{(seconds % 60).zero_pad(2)}"
}
