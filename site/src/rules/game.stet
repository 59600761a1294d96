// A whole match, rebuilt from its log. Ticks count from 0 here, even if the log starts later.
import ../logs/log { MatchLog, Rate }
import ./delay { Delay }
import ./feed { collect }
import ./links { deliveries_by_link }
import ./machine { Machine }
import ./rewinds { Rewind }
import ./span { Span }
import ./verdicts { Verdict }

pub data Game {
  rate: Rate,
  first_tick: Size,
  players: List<Text>,
  machines: List<Machine>,  // Only those that the log has packets for.
  length: Size,             // The ticks go on until the last input has arrived.
}

pub fn rebuild(log: MatchLog) -> Game {
  players = log.players()
  first_tick = log.first_tick()
  tick_count = log.end_tick() - first_tick
  links = deliveries_by_link(log, first_tick)

  var machines = List<Machine>()
  for player, name in players {
    others = List.filled_by(players.size, other => Size(other)).filter(other => other != player)
    if not others.any(other => links.has((players[other], name))) { continue }
    heard =
      others.map(other => (other, collect(links.get((players[other], name)) else [], tick_count)))
    machines.push(Machine(player, heard))
  }

  length = max(tick_count, last_arrival(machines) + 1)
  Game { rate: log.rate, first_tick, players, machines, length }
}

fn last_arrival(machines: [Machine]) -> Int {
  var last = 0
  for machine in machines {
    for remote in machine.remotes {
      for item in remote.feed { last = max(last, item?.arrival else 0) }
    }
  }

  last
}

// The same match, played with more input delay.
pub fn Game.with_delay(self, delay: Delay) -> Game {
  Game { ..self, machines: @machines.map(machine => machine.with_delay(delay)) }
}

// Every machine's rewinds.
pub fn Game.rewinds(self) -> List<Rewind> { @machines.flat_map(machine => machine.rewinds) }

// How many inputs got such a verdict, over all the machines.
pub fn Game.count_inputs(self, counts: fn(Verdict) -> Bool) -> Int {
  @machines.sum(machine => machine.remotes.sum(remote => remote.verdicts.count(counts)))
}

// A tick's number in the log.
pub fn Game.number(self, tick: Int) -> Int { @first_tick + tick }

pub fn Game.milliseconds(self, ticks: Int) -> F64 { F64(ticks) * 1000.0 / F64(@rate) }

pub fn Game.describe(self, ticks: Span) -> Text {
  if ticks.size() == 1 { return "tick {@number(ticks.from)}" }
  "ticks {@number(ticks.from)}–{@number(ticks.to - 1)}"
}

// When a tick starts, as in "1:05".
pub fn Game.clock(self, tick: Int) -> Text {
  seconds = @number(tick) / @rate
  "{seconds / 60}:{(seconds % 60).zero_pad(2)}"
}
