// A feed is everything that one machine hears from one other player.

// The buttons that a player holds for a tick, such as "A+→". It's empty if none are held.
pub type Buttons = Text

// For where a dash wouldn't be clear, as in a sentence or when it's struck out.
pub fn spoken(buttons: Str) -> Text {
  if buttons.is_empty() { "none" } else { buttons }
}

// As a log has them.
pub fn written(buttons: Str) -> Text {
  if buttons.is_empty() { "-" } else { buttons }
}

// `arrival` is the first tick that the machine runs with this input in hand. So an input is late if
// its arrival is after its own tick.
pub data Input { buttons: Buttons, arrival: Int }

// Where a feed begins. Earlier ticks are before the log, and are taken to have arrived in time.
// `guess` stands in for their buttons. The defaults are those of a match's own start.
pub data Start { tick: Size = 0, guess: Buttons = "" }

// `inputs` has an item for each of the log's ticks, which is none if no line brings that input.
// `end` is the tick after the link's last line. Ticks from there on are after the log.
pub type Feed {
  pub readonly start: Start,
  pub readonly end: Size,
  pub readonly inputs: List<Input?>,
}
  claim @start.tick <= @end <= @inputs.size
  claim every tick, item in @inputs {
    if tick < @start.tick or tick >= @end { item is none }
  }

// With no `end`, it runs to the log's last tick.
pub fn Feed.new(
  take inputs: List<Input?>,
  take start: Start = Start {},
  end: Size? = none,
) -> Feed {
  proved require start.tick <= (end else inputs.size) <= inputs.size
  proved require every tick, item in inputs {
    if tick < start.tick or tick >= (end else inputs.size) { item is none }
  }

  Feed { start, end: end else inputs.size, inputs }
}

// One copy of an input reaching a machine. A network may deliver several, in any order.
pub data Delivery { tick: Size, input: Input }

// Keeps the copy of each input that arrives first.
pub fn collect(deliveries: [Delivery], tick_count: Size) -> List<Input?> {
  require deliveries.all(delivery => delivery.tick < tick_count)
  claim result.size == tick_count
  claim every delivery in deliveries {
    result[delivery.tick] is some(kept) and kept.arrival <= delivery.input.arrival
  }

  claim every tick in 0..tick_count {
    if result[tick] is some(input) { deliveries.has(Delivery { tick, input }) }
  }

  var inputs = List<Input?>.filled(tick_count, none)
  for delivery in deliveries {
    if inputs[delivery.tick] is some(kept) and kept.arrival <= delivery.input.arrival { continue }
    inputs[delivery.tick] = delivery.input
  }

  inputs
}

// Whether the machine has the input for `tick` by the time that it runs tick `now`.
pub fn has_arrived(feed: Feed, tick: Int, now: Int) -> Bool {
  0 <= tick < feed.inputs.size
    and (tick < feed.start.tick or (feed.inputs[tick] is some(input) and input.arrival <= now))
}

// Whether the machine has yet to get an input that it expects. It expects none after the log.
pub fn is_awaited(feed: Feed, tick: Int, now: Int) -> Bool {
  0 <= tick < feed.end and not has_arrived(feed, tick, now)
}

pub fn never_arrives(feed: Feed, tick: Int) -> Bool {
  feed.start.tick <= tick < feed.end and feed.inputs[tick] is none
}

pub fn is_after_log(feed: Feed, tick: Int) -> Bool { feed.end <= tick < feed.inputs.size }

// What the machine takes the player to have held on `tick`, as it runs tick `now`. That's the real
// input if it has arrived. Otherwise it guesses that nothing changed since the tick before, or
// falls back on the feed's first guess.
pub spec fn belief(feed: Feed, tick: Int, now: Int) -> Buttons {
  claim if tick < feed.start.tick { result == feed.start.guess }

  if tick < 0 { return feed.start.guess }
  if tick < feed.inputs.size and feed.inputs[tick] is some(input) and input.arrival <= now {
    return input.buttons
  }

  belief(feed, tick - 1, now)
}

pub fn believed(feed: Feed, tick: Size, now: Int) -> Buttons {
  claim result == belief(feed, tick, now)

  for earlier in reverse 0..=tick {
    if earlier < feed.inputs.size and feed.inputs[earlier] is some(input) and input.arrival <= now {
      return input.buttons
    }
  }

  feed.start.guess
}
