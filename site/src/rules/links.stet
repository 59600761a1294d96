// Sorts a log's lines by link, which is a sender and a receiver.
import ../logs/log { MatchLog, Packet, arrival_tick }
import ./feed { Delivery, Feed, Input, Start, collect, has_arrived }

pub type Link = (Text, Text)

// Whether a line of the log makes this delivery, whose ticks count from `first_tick`.
pub spec fn is_logged(log: MatchLog, first_tick: Int, link: Link, delivery: Delivery) -> Bool {
  any packet in log.packets {
    (packet.from, packet.to) == link and delivers(packet, delivery, log.rate, first_tick)
  }
}

// An input is in hand from the first tick that starts at or after its arrival.
pub spec fn delivers(packet: Packet, delivery: Delivery, rate: Int, first_tick: Int) -> Bool {
  in_hand = first_tick + delivery.input.arrival
  packet.tick == first_tick + delivery.tick
    and packet.buttons == delivery.input.buttons
    and packet.arrival_us is some(time)
    and (in_hand - 1) * 1_000_000 < time * rate <= in_hand * 1_000_000
}

// Whether a link has a line for this tick, with these buttons, and none for an earlier one.
spec fn is_first_line(start: Start, packets: [Packet], first_tick: Int, link: Link) -> Bool {
  (any packet in packets {
    (packet.from, packet.to) == link
      and packet.tick == first_tick + start.tick
      and packet.buttons == start.guess
  })
    and every packet in packets {
      if (packet.from, packet.to) == link { packet.tick >= first_tick + start.tick }
    }
}

// In an excerpt, a link begins at its first line, even a lost one. Otherwise, or if it has no
// lines, it begins with the log, and nothing is held before that.
pub spec fn is_start_of(start: Start, log: MatchLog, first_tick: Int, link: Link) -> Bool {
  if first_tick > 0 and any packet in log.packets { (packet.from, packet.to) == link } {
    is_first_line(start, log.packets, first_tick, link)
  } else {
    start.tick == 0 and start.guess == ""
  }
}

// Whether a link has a line for the tick before `end`, and none for a later one.
spec fn ends_before(end: Int, packets: [Packet], link: Link) -> Bool {
  (any packet in packets { (packet.from, packet.to) == link and packet.tick + 1 == end })
    and every packet in packets {
      if (packet.from, packet.to) == link { packet.tick < end }
    }
}

// A link ends with its last line, even a lost one. If it has no lines, it ends with the log.
pub spec fn is_end_of(end: Int, log: MatchLog, first_tick: Int, link: Link) -> Bool {
  if any packet in log.packets { (packet.from, packet.to) == link } {
    ends_before(first_tick + end, log.packets, link)
  } else {
    first_tick + end == log.end_tick()
  }
}

// Whether a feed begins and ends where its link does, has nothing but what the link's lines
// deliver, and has each input from the time that its first copy arrives.
pub spec fn is_feed_of(feed: Feed, log: MatchLog, first_tick: Int, link: Link) -> Bool {
  is_start_of(feed.start, log, first_tick, link)
    and is_end_of(feed.end, log, first_tick, link)
    and (every tick, item in feed.inputs {
      if item is some(input) { is_logged(log, first_tick, link, Delivery { tick, input }) }
    })
    and every delivery: Delivery {
      if is_logged(log, first_tick, link, delivery) {
        has_arrived(feed, delivery.tick, delivery.input.arrival)
      }
    }
}

// One link's lines. They deliver nothing if they were all lost.
type Lines {
  first: Start,  // The tick and buttons of the lowest line.
  end: Size,     // The tick after the highest.
  deliveries: List<Delivery> = [],
}

// A log, sorted by link. Only the claims read `source`, and the page keeps no copy of it.
pub type Links {
  pub readonly source: ProofOnly<MatchLog>,
  pub readonly first_tick: Size,
  pub readonly tick_count: Size,
  lines: Map<Link, Lines>,
}
  claim @first_tick == @source.first_tick()
  claim @first_tick + @tick_count == @source.end_tick()
  claim every packet in @source.packets { packet.tick < @first_tick + @tick_count }
  claim every link: Link {
    @lines.has(link) == any packet in @source.packets { (packet.from, packet.to) == link }
  }
  claim every link: Link, delivery: Delivery {
    (@lines.get(link) is some(found) and found.deliveries.has(delivery))
      == is_logged(@source, @first_tick, link, delivery)
  }
  claim every link, found in @lines {
    is_first_line(found.first, @source.packets, @first_tick, link)
  }
  claim every link, found in @lines { ends_before(@first_tick + found.end, @source.packets, link) }

pub fn Links.new(log: MatchLog) -> Links {
  claim identical(result.source, log)

  first_tick = log.first_tick()
  var links = Map<Link, Lines>()
  for done, packet in log.packets {
    invariant every link: Link, delivery: Delivery {
      (links.get(link) is some(found) and found.deliveries.has(delivery))
        == any line in log.packets[..done] {
          (line.from, line.to) == link and delivers(line, delivery, log.rate, first_tick)
        }
    }

    tick = packet.tick - first_tick
    this_line = Start { tick, guess: packet.buttons }
    edit lines =
      links.get_or_insert((packet.from, packet.to), Lines { first: this_line, end: tick + 1 })
    if tick < lines.first.tick { lines.first = this_line }
    lines.end = max(lines.end, tick + 1)

    time = packet.arrival_us else continue
    input = Input { buttons: packet.buttons, arrival: arrival_tick(time, log.rate) - first_tick }
    lines.deliveries.push(Delivery { tick, input })
  }

  Links {
    source: proof_only(log),
    first_tick,
    tick_count: log.end_tick() - first_tick,
    lines: links,
  }
}

// Whether the log has a line for this link, even a lost one.
pub fn Links.has(self, link: Link) -> Bool {
  claim result == any packet in @source.packets { (packet.from, packet.to) == link }

  @lines.has(link)
}

pub fn Links.feed(self, link: Link) -> Feed {
  claim result.inputs.size == @tick_count and is_feed_of(result, @source, @first_tick, link)

  lines = @lines.get(link) else return Feed(collect([], @tick_count))
  start = if @first_tick > 0 { lines.first } else { Start {} }
  Feed(collect(lines.deliveries, @tick_count), start: start, end: lines.end)
}
