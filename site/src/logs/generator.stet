// Makes up a minute of play over an imperfect network. The same seed gives the same match.
import math { pi }
import random { Rng }
import ../rules/feed { Buttons }
import ./log { MatchLog, Packet }

const rate = 60
const tick_count = 3600
const tick_ms = 1000.0 / F64(rate)
const names: List<Text> = ["Ana", "Bo", "Cleo", "Dev"]

// Queues fill and drain, or everything is held up and lands at once, or packets have to be resent.
pub type Trouble = swell | stall | loss

pub table Scenario | title: Str | players: Size | latency_ms: F64 | jitter_ms: F64
    | trouble: Trouble {
  wifi  | "Crowded Wi-Fi"       | 2 | 30.0 | 5.0 | :swell
  ocean | "Across an ocean"     | 2 | 72.0 | 2.0 | :loss
  train | "Tethered on a train" | 3 | 42.0 | 9.0 | :stall
  brawl | "Four-player brawl"   | 4 | 20.0 | 4.0 | :swell
}

// A stretch of trouble with what one player sends.
type Spell { trouble: Trouble, start_ms: F64, length_ms: F64, peak_ms: F64 }

pub fn generate(scenario: Scenario, seed: Int) -> MatchLog {
  var rng = random.stream(seed, Int(scenario))
  var packets = List<Packet>()
  players = names[..scenario.players]
  for from in players {
    pressed = play(edit rng)
    spells = List.filled_by(4, _ => draw_spell(edit rng, scenario.trouble))
    for to in players {
      if to == from { continue }
      for tick, buttons in pressed {
        for time in arrivals(edit rng, scenario, spells, F64(tick) * tick_ms) {
          packets.push(Packet {
            tick,
            from,
            to,
            buttons,
            arrival_us: (time * 1000.0).round().to_int(),
          })
        }
      }
    }
  }

  packets.sort_by(packet => packet.arrival_us else 0)
  MatchLog { rate, packets }
}

// One player's buttons for each tick. They're held for longer in a lull than in a flurry.
fn play(edit rng: Rng) -> List<Buttons> {
  moves = ["", "", "Left", "Left", "Right", "Right", "Duck", "Jump", "Jab", "Kick", "Block", "Grab"]
  phase = rng.float() * 2.0 * pi
  var pressed = List<Buttons>.filled(20, "")
  while pressed.size < tick_count {
    is_flurry = (F64(pressed.size) / 70.0 + phase).sin() > -0.4
    held_for = if is_flurry { rng.between(3, 11) } else { rng.between(9, 28) }
    pressed.grow_by(held_for, moves[rng.below(moves.size)])
  }

  pressed.truncate(tick_count)
  pressed
}

fn draw_spell(edit rng: Rng, trouble: Trouble) -> Spell {
  Spell {
    trouble,
    start_ms: F64(rng.between(2000, 54_000)),
    length_ms: F64(rng.between(1800, 4000)),
    peak_ms: F64(rng.between(50, 150)),
  }
}

// When the copies of one packet arrive. Now and then there are two.
fn arrivals(edit rng: Rng, scenario: Scenario, spells: [Spell], sent_ms: F64) -> List<F64> {
  var time = sent_ms + scenario.latency_ms + scenario.jitter_ms * max(rng.normal(), -1.5)
  for spell in spells { time += spell.holdup_ms(edit rng, sent_ms) }

  if rng.chance(0.02) { [time, time + 80.0 * rng.float()] } else { [time] }
}

fn Spell.holdup_ms(self, edit rng: Rng, sent_ms: F64) -> F64 {
  elapsed = sent_ms - @start_ms
  if not (0.0 <= elapsed <= @length_ms) { return 0.0 }
  match @trouble {
    :swell => @peak_ms * (pi * elapsed / @length_ms).sin().pow(2.0)
    :stall => max(0.0, 2.5 * @peak_ms - elapsed % 900.0)
    :loss => if rng.chance(0.3) { @peak_ms } else { 0.0 }
  }
}
