import random
import ../logs/example { example_log }
import ../logs/log { Packet }
import ../logs/reader { read_log }
import ./model { delay_choices, messy_log, play }

fn arcs(machine: Machine) -> List<Text> { machine.rewinds.map(it => "{it.at} to {it.to}") }

test "the example has the rewinds and confirmations that were worked out by hand" {
  game = rebuild(read_log(example_log))
  expect game.players == ["Ana", "Bo"] and game.length == 12
  (ana, bo) = (game.machines[0], game.machines[1])
  expect arcs(ana) == ["4 to 2", "10 to 5"]
  expect arcs(bo) == ["4 to 3", "8 to 7", "9 to 6"]
  expect List.filled_by(12, now => ana.confirmed(now)) == [0, 0, 1, 2, 3, 4, 4, 4, 4, 4, 8, 10]
  expect List.filled_by(12, now => bo.confirmed(now)) == [1, 1, 2, 3, 4, 5, 6, 6, 6, 9, 10, 10]
  expect arcs(ana.with_delay(2, :everyone)) == ["8 to 5"]
  expect game.count_inputs(verdict => verdict is :guessed_wrong(_)) == 6
}

test "an excerpt keeps its tick numbers, and only has the machines that it logged" {
  game = rebuild(read_log("rate 10\n500 Bo Ana - 50000\n501 Bo Ana A 50400\n500 Bo Bo - 0"))
  expect game.machines.map(machine => machine.player) == [0]
  expect game.machines[0].rewinds.map(it => (game.number(it.at), game.number(it.to)))
    == [(504, 501)]
}

test "a machine that never hears from one player confirms nothing" {
  game = rebuild(read_log("0 Bo Ana - 0\n0 Ana Bo - 0\n0 Cy Bo - 0"))
  expect game.machines.map(machine => machine.confirmed(99)) == [0, 1]
}

test "duplicates change nothing, however late they come and wherever they're listed" (
  copies: List<(u8, u16?, u8)>,
) {
  clean = read_log(example_log)
  var packets = copy clean.packets
  for (pick, later_ms, place) in copies {
    original = clean.packets[Int(pick) % clean.packets.size]
    arrival_us = later_ms.map(ms => (original.arrival_us else 0) + Int(ms) * 1000)
    packets.insert(Int(place) % packets.size, Packet { ..original, arrival_us })
  }

  expect rebuild(MatchLog { rate: clean.rate, packets }) == rebuild(clean)
}

test "a match has the rewinds and totals of all the machines that its log has lines for" (
  seed: Int,
  delay: Delay,
) {
  messy = messy_log(seed)
  recorded = rebuild(messy)
  for (whom, alone) in delay_choices(recorded.players) {
    game = recorded.with_delay(delay, whom)
    receivers = ["Ana", "Bo", "Cy", "Dev", "Eve"].filter(
      name => messy.packets.any(packet => packet.to == name and packet.from != name)
    )
    expect game.machines.map(machine => game.players[machine.player]).join(" ")
      == receivers.join(" ")

    var rewinds = List<Rewind>(), right = 0, wrong = 0, arrived = 0, missing = 0
    for name in receivers {
      turns = play(messy, name, delay, 20, alone: alone)
      arrived += turns[19].known.keys().count(((from, _)) => from != name)
      for from in game.players.filter(player => player != name) {
        for tick in 0..messy.end_tick() - messy.first_tick() {
          if turns[19].is_after_log(from, tick) { break }
          if not turns[19].known.has((from, tick)) and not turns[19].is_before_log(from, tick) {
            missing += 1
          }
        }
      }

      for now, turn in turns {
        if turn.wrong.first() is some(first) { rewinds.push(Rewind { at: now, to: first.tick }) }
        right += turn.right
        wrong += turn.wrong.size
      }
    }

    expect game.rewinds() == rewinds
    expect game.count_inputs(verdict => verdict == :guessed_right) == right
    expect game.count_inputs(verdict => verdict is :guessed_wrong(_)) == wrong
    expect game.count_inputs(verdict => verdict == :on_time) == arrived - right - wrong
    expect game.count_inputs(verdict => verdict == :missing) == missing
  }
}

test "one player's delay leaves the others' inputs, and that player's own machine, as recorded" (
  seed: Int,
  delay: Delay,
) {
  recorded = rebuild(messy_log(seed))
  for chosen in 0..recorded.players.size {
    for i, machine in recorded.with_delay(delay, :only(chosen)).machines {
      if machine.player == chosen { expect machine == recorded.machines[i] }
      expect machine.remotes.filter(remote => remote.player != chosen)
        == recorded.machines[i].remotes.filter(remote => remote.player != chosen)
    }
  }
}

test "no log is changed by duplicates, or by the order of its lines" (
  seed: Int,
  copies: List<(u16, u32?)>,
) {
  clean = messy_log(seed)
  var noisy = copy clean
  for (pick, later_us) in copies {
    original = clean.packets[Int(pick) % clean.packets.size]
    arrival_us = match (original.arrival_us, later_us) {
      (some(time), some(wait)) => some(time + Int(wait))
      else => none
    }

    noisy.packets.push(Packet { ..original, arrival_us })
  }

  var rng = random.new(seed)
  rng.shuffle(edit noisy.packets)
  expect rebuild(read_log(noisy.to_text())) == rebuild(clean)
}

type Second = Int where 0 <= it < 60

test "the clock shows the second that a tick starts in, at any rate" (
  rate: Rate,
  minute: u8,
  second: Second,
  pick: u16,
) {
  first = (60 * Int(minute) + second) * rate
  game = rebuild(read_log("rate {rate}\n{first} Bo Ana - 0"))
  expect game.clock(Int(pick) % rate) == "{minute}:{second.zero_pad(2)}"
}
