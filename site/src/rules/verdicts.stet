// Judges each input against what the machine had guessed for it.
import ./feed { Buttons, Input, belief, has_arrived }

pub type Verdict = on_time | guessed_right | guessed_wrong(guess: Buttons) | missing

// A late input is compared with what the machine believed just before it arrived.
pub spec fn verdict(feed: [Input?], tick: Int) -> Verdict {
  require 0 <= tick < feed.size

  input = feed[tick] else return :missing
  if input.arrival <= tick { return :on_time }
  guess = belief(feed, tick, input.arrival - 1)
  if guess == input.buttons { :guessed_right } else { :guessed_wrong(guess) }
}

pub fn judge(feed: [Input?]) -> List<Verdict> {
  claim result.size == feed.size
  claim every tick in 0..feed.size { result[tick] == verdict(feed, tick) }

  var verdicts = List<Verdict>()
  for tick, source in guess_sources(feed) {
    guess = if source >= 0 and feed[source] is some(earlier) { earlier.buttons } else { "" }
    verdicts.push(match feed[tick] {
      none => :missing
      some(input) if input.arrival <= tick => :on_time
      some(input) if input.buttons == guess => :guessed_right
      else => :guessed_wrong(guess)
    })
  }

  verdicts
}

// For each input, finds the tick that its guess was copied from: the nearest earlier one whose
// input arrived before it did, or else -1. Each search skips what earlier searches passed over, so
// this stays quick even if a whole match arrives in one burst.
fn guess_sources(feed: [Input?]) -> List<Int> {
  claim result.size == feed.size
  claim every tick in 0..feed.size { is_source(feed, tick, result[tick]) }

  var sources = List<Int>()
  for tick, item in feed {
    var source = tick - 1
    if item is some(input) {
      while source >= 0 and not arrives_before(feed[source], input) {
        invariant -1 <= source < tick
        invariant every skipped in source + 1..tick { not arrives_before(feed[skipped], input) }

        source = sources[source]
      }
    }

    sources.push(source)
  }

  sources
}

fn arrives_before(item: Input?, other: Input) -> Bool {
  item is some(input) and input.arrival < other.arrival
}

spec fn is_source(feed: [Input?], tick: Int, source: Int) -> Bool {
  require 0 <= tick < feed.size

  input = feed[tick] else return source == tick - 1
  -1 <= source < tick
    and (source == -1 or arrives_before(feed[source], input))
    and every skipped in source + 1..tick { not arrives_before(feed[skipped], input) }
}
