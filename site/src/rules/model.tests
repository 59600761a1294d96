// Small, messy logs, and a slow machine that plays one from its lines. It calls none of the rules,
// so that it can't share their mistakes.
import random
import ../logs/log { MatchLog, Packet }
import ./delay { DelayFor }
import ./span { Span }

// Two to five players, whose inputs come early, late, twice or never, and are listed in any order.
// It may be an excerpt, leave out a machine or a link, have links that begin later or end sooner
// than others, or have lines from a player to themselves.
pub fn messy_log(seed: Int) -> MatchLog {
  var rng = random.new(seed)
  names = ["Eve", "Bo", "Dev", "Ana", "Cy"]
  players = names[..2 + rng.below(4)]
  rate = [1, 50, 60, 1000][rng.below(4)]
  first = [0, 0, 1, 500][rng.below(4)]
  end = first + 1 + rng.below(10)
  loss = [0.0, 0.0, 0.1][rng.below(3)]
  var receivers: List<Text> = [players[0]]
  for name in players[1..] {
    if rng.chance(0.8) { receivers.push(name) }
  }

  var packets = List<Packet>()
  for from in players {
    // The second player's link to the first begins at once, so that the log is never empty.
    starts = receivers.map(to => {
      is_prompt = (from == players[1] and to == players[0]) or rng.chance(0.7)
      if is_prompt { first } else { first + rng.below(5) }
    })

    stops = starts.map(start => if rng.chance(0.7) { end } else { start + 1 + rng.below(7) })
    for tick in first..end {
      buttons = ["", "", "A", "B"][rng.below(4)]
      for i, to in receivers {
        if tick < starts[i] or tick >= stops[i] or (tick > starts[i] and rng.chance(loss)) {
          continue
        }

        if from == to and rng.chance(0.9) { continue }
        for _ in 0..1 + rng.below(2) {
          time = (tick + rng.below(9) - 2) * 1_000_000 / rate + rng.below(3) - 1
          arrival_us = if rng.chance(loss) { none } else { some(time) }
          packets.push(Packet { tick, from, to, buttons, arrival_us })
        }
      }
    }
  }

  rng.shuffle(edit packets)
  MatchLog { rate, packets }
}

// A messy log is over too soon to fill a longer one.
pub type ShortWindow = Int where 1 <= it <= 9

// Any patch of a match that's `length` ticks long.
pub fn some_patch(seed: Int, length: Int) -> Span {
  var rng = random.new(seed)
  Span.between(rng.below(length), rng.below(length))
}

// Everyone, and then each of the log's players. Beside each is the name that `play` takes.
pub fn delay_choices(players: [Text]) -> List<(DelayFor, Text?)> {
  var choices: List<(DelayFor, Text?)> = [(:everyone, none)]
  for player, name in players { choices.push((:only(player), some(name))) }

  choices
}

// What happened on a machine in one tick. Ticks count from the log's first.
pub data Turn {
  wrong: List<WrongGuess> = [],  // These are in order of tick, and then of name.
  right: Int = 0,
  confirmed: Int = 0,
  longest_waits: List<(Text, Int)> = [],  // How old each sender's oldest missing input is, by name.
  known: Map<(Text, Int), Text> = Map(),  // The inputs that have arrived, by player and tick.
  used: Map<(Text, Int), Text> = Map(),   // The buttons that each tick was last run with.
  first_lines: Map<Text, FirstLine>,      // Each sender's, if the log is an excerpt.
  last_lines: Map<Text, Int>,             // The highest tick that each sender has a line for.
}

pub data FirstLine { tick: Int, buttons: Text }

pub fn Turn.is_before_log(self, from: Str, tick: Int) -> Bool {
  @first_lines.get(from) is some(line) and tick < line.tick
}

pub fn Turn.is_after_log(self, from: Str, tick: Int) -> Bool {
  @last_lines.get(from) is some(last) and tick > last
}

// The players whose missing input is the oldest.
pub fn Turn.waiting_for(self) -> List<Text> {
  oldest = @longest_waits.map(((_, age)) => age).max() else return []
  @held_up_by(oldest)
}

pub fn Turn.held_up_by(self, window: Int) -> List<Text> {
  @longest_waits.filter(((_, age)) => age >= window).map(((from, _)) => from)
}

pub data WrongGuess { from: Text, tick: Int, guess: Text, real: Text }

// Runs the machine of the player called `name` for `length` ticks. The delay is for everyone, or
// else for the player called `alone`.
pub fn play(
  match_log: MatchLog,
  name: Str,
  delay: Int,
  length: Int,
  alone: Text? = none,
) -> List<Turn> {
  first = match_log.packets.map(packet => packet.tick).min() else 0
  last = match_log.packets.map(packet => packet.tick).max() else 0
  var named = Set<Text>()
  for packet in match_log.packets {
    named.add(packet.from)
    named.add(packet.to)
  }

  var others = List<Text>()
  for other in named {
    if other != name { others.push(other) }
  }

  others.sort()
  var first_lines = Map<Text, FirstLine>(), last_lines = Map<Text, Int>()
  for packet in match_log.packets.sorted_by(line => line.tick) {
    if packet.to == name { last_lines[packet.from] = packet.tick - first }
    if first > 0 and packet.to == name and not first_lines.has(packet.from) {
      first_lines[packet.from] = FirstLine { tick: packet.tick - first, buttons: packet.buttons }
    }
  }

  var turns = List<Turn>(), turn = Turn { first_lines, last_lines }
  for now in 0..length {
    before = turn
    turn = Turn { known: before.known, used: before.used, first_lines, last_lines }
    for packet in match_log.packets {
      time = packet.arrival_us else continue
      sooner = if alone is none or alone == packet.from { delay } else { 0 }
      if packet.to == name and time * match_log.rate <= (first + now + sooner) * 1_000_000 {
        turn.known[(packet.from, packet.tick - first)] = packet.buttons
      }
    }

    turn.check_guesses(before, others, now)
    turn.run_ticks(others, turn.wrong.first()?.tick else now, now)
    turn.confirm(others, min(now, last - first))
    turn.time_waits(others, min(now, last - first), now)
    turns.push(turn)
  }

  turns
}

fn Turn.check_guesses(edit self, before: Turn, others: [Text], now: Int) {
  for tick in 0..now {
    for from in others {
      if before.known.has((from, tick)) { continue }
      real = @known.get((from, tick)) else continue
      guess = @used[(from, tick)]
      if guess == real { @right += 1 } else { @wrong.push(WrongGuess { from, tick, guess, real }) }
    }
  }
}

fn Turn.run_ticks(edit self, others: [Text], start: Int, now: Int) {
  for tick in start..=now {
    for from in others {
      if @is_before_log(from, tick) { continue }
      guess: Text = @used.get((from, tick - 1)) else @first_lines.get(from)?.buttons else ""
      @used[(from, tick)] = @known.get((from, tick)) else guess
    }
  }
}

fn Turn.confirm(edit self, others: [Text], last: Int) {
  for tick in 0..=last {
    if others.any(from => not @known.has((from, tick)) and not @is_before_log(from, tick)) {
      return
    }

    @confirmed += 1
  }
}

fn Turn.time_waits(edit self, others: [Text], last: Int, now: Int) {
  for from in others {
    for tick in 0..=last {
      if @is_after_log(from, tick) { break }
      if @known.has((from, tick)) or @is_before_log(from, tick) { continue }
      @longest_waits.push((from, now - tick))
      break
    }
  }
}
