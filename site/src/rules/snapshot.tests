import ../logs/reader { read_log }
import ./delay { Delay }
import ./feed { Input }
import ./game { Game, rebuild }
import ./model { WrongGuess, delay_choices, messy_log, play }

test "each snapshot is that of a machine that plays the log's lines" (seed: Int, delay: Delay) {
  messy = messy_log(seed)
  recorded = rebuild(read_log(messy.to_text()))
  var games: List<(Game, Int, Text?)> = [(recorded, 0, none)]
  for (whom, alone) in delay_choices(recorded.players) {
    games.push((recorded.with_delay(delay, whom), delay, alone))
  }

  for (game, added, alone) in games {
    for machine in game.machines {
      for now, turn in play(
        messy,
        game.players[machine.player],
        added,
        game.length + 2,
        alone: alone,
      ) {
        seen = snapshot_of(machine, now)
        expect seen.rewind == turn.wrong.first().map(wrong => Rewind { at: now, to: wrong.tick })
        expect turn.wrong == seen.surprises.map(it => WrongGuess {
          from: game.players[it.player],
          tick: it.tick,
          guess: it.guess,
          real: it.real,
        })

        expect seen.late_and_right == turn.right
        expect seen.confirmed == turn.confirmed
        expect seen.is_finished == (game.number(turn.confirmed) == messy.end_tick())
        expect seen.waiting_for.map(player => game.players[player]) == turn.waiting_for()
        if turn.longest_waits.map(((_, age)) => age).max() is some(oldest) {
          expect seen.awaited == now - oldest
        }
      }
    }
  }
}

test "the slots have the buttons that such a machine last ran each tick with" (seed: Int) {
  messy = messy_log(seed)
  game = rebuild(messy)
  machine = game.machines[seed.floor_mod(game.machines.size)]
  turns = play(messy, game.players[machine.player], 0, game.length)
  for now, turn in turns {
    for remote in machine.remotes {
      slots = recent_slots(remote, now, machine.confirmed(now), 6)
      expect slots.map(slot => Int(slot.tick))
        == List.filled_by(now + 1, tick => tick).filter(tick => now - tick < 6)
      for slot in slots {
        place = (game.players[remote.player], Int(slot.tick))
        if turn.is_before_log(place.0, place.1) {
          expect slot.certainty == :before_log and slot.buttons is none and slot.was is none
          continue
        }

        buttons = turn.used[place]
        before = if slot.tick < now { turns[now - 1].used[place] } else { buttons }
        expect slot.buttons == buttons
        expect slot.was == if before == buttons { none } else { some(before) }
        expect (slot.certainty == :confirmed) == (slot.tick < turn.confirmed)
        expect (slot.certainty is :guessed | :after_log) == not turn.known.has(place)
        expect (slot.certainty == :after_log)
          == (turn.is_after_log(place.0, place.1) and game.number(slot.tick) < messy.end_tick())
      }
    }
  }
}

// A search back through the silence for each slot would run out of time here.
test "slots are quick to fill, however long a player has been silent" {
  game = rebuild(read_log("0 Ana Bo A 0\n107999 Ana Bo B lost"))
  slots = recent_slots(game.machines[0].remotes[0], 107_999, 1, 108_000)
  expect slots.count(slot => slot.buttons == "A") == 108_000
}

type Outage = all_lost | one_burst | last_first

test "no kind of outage makes the work of inspecting a tick grow as the square of a match" {
  outage = Outage.all[each(0..3)]
  inputs = List<Input?>.filled_by(108_000, tick => match outage {
    :all_lost => none
    :one_burst => some(Input { buttons: "{tick}", arrival: 107_999 })
    :last_first => some(Input { buttons: "{tick}", arrival: 2 * 107_999 - tick })
  })

  machine = Machine(0, [(1, Feed(inputs))])
  seen = snapshot_of(machine, 107_999)
  expect seen.confirmed == if outage == :one_burst { 108_000 } else { 0 }
  expect recent_slots(machine.remotes[0], 107_999, seen.confirmed, 108_000).size == 108_000
}
