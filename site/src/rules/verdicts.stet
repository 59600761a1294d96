// Judges each input against what the machine had guessed for it.
import ./feed { Buttons, Feed, Input, belief, has_arrived }

pub type Verdict =
  | on_time
  | guessed_right
  | guessed_wrong(guess: Buttons)
  | missing
  | before_log
  | after_log

// A late input is compared with what the machine believed just before it arrived.
pub spec fn verdict(feed: Feed, tick: Int) -> Verdict {
  require 0 <= tick < feed.inputs.size

  if tick >= feed.end { return :after_log }
  input = feed.inputs[tick] else return if tick < feed.start.tick { :before_log } else { :missing }
  if input.arrival <= tick { return :on_time }
  guess = belief(feed, tick, input.arrival - 1)
  if guess == input.buttons { :guessed_right } else { :guessed_wrong(guess) }
}

pub fn judge(feed: Feed) -> List<Verdict> {
  claim result.size == feed.inputs.size
  claim every tick in 0..feed.inputs.size { result[tick] == verdict(feed, tick) }

  var verdicts = List<Verdict>()
  for tick, source in guess_sources(feed.inputs) {
    guess = if source >= 0 and feed.inputs[source] is some(earlier) {
      earlier.buttons
    } else {
      feed.start.guess
    }

    verdicts.push(match feed.inputs[tick] {
      none if tick < feed.start.tick => :before_log
      none if tick >= feed.end => :after_log
      none => :missing
      some(input) if input.arrival <= tick => :on_time
      some(input) if input.buttons == guess => :guessed_right
      else => :guessed_wrong(guess)
    })
  }

  verdicts
}

// For each input, finds the tick that its guess was copied from: the nearest earlier one whose
// input arrived before it did, or else -1. Each search skips what earlier searches passed over, so
// this stays quick even if a whole match arrives in one burst.
fn guess_sources(inputs: [Input?]) -> List<Int> {
  claim result.size == inputs.size
  claim every tick in 0..inputs.size { is_source(inputs, tick, result[tick]) }

  var sources = List<Int>()
  for tick, item in inputs {
    var source = tick - 1
    if item is some(input) {
      while source >= 0 and not arrives_before(inputs[source], input) {
        invariant -1 <= source < tick
        invariant every skipped in source + 1..tick { not arrives_before(inputs[skipped], input) }

        source = sources[source]
      }
    }

    sources.push(source)
  }

  sources
}

fn arrives_before(item: Input?, other: Input) -> Bool {
  item is some(input) and input.arrival < other.arrival
}

spec fn is_source(inputs: [Input?], tick: Int, source: Int) -> Bool {
  require 0 <= tick < inputs.size

  input = inputs[tick] else return source == tick - 1
  -1 <= source < tick
    and (source == -1 or arrives_before(inputs[source], input))
    and every skipped in source + 1..tick { not arrives_before(inputs[skipped], input) }
}
