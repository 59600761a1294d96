// The brief's rules, from a log's lines to the machines that are drawn. Nothing here is run.
// `rebuild` claims `is_rebuilt_from`, so these lemmas are about every match that it returns.
import ../logs/log { MatchLog, Packet }
import ./feed { Delivery, Feed, Input, belief, has_arrived }
import ./game { Game, is_sent_to }
import ./links { Link, is_feed_of, is_logged }
import ./machine { Machine, feeds_settle_the_machine }
import ./rewinds { Rewind, surprises }
import ./snapshot { snapshot_of }
import ./window { holds_up }

// Whether some line of the log has brought the input for `tick` by the start of tick `now`. These
// are the log's own tick numbers.
spec fn has_reached(log: MatchLog, link: Link, tick: Int, now: Int) -> Bool {
  any packet in log.packets {
    (packet.from, packet.to) == link
      and packet.tick == tick
      and packet.arrival_us is some(time)
      and time * log.rate <= now * 1_000_000
  }
}

// Whether the log is an excerpt, and this link has lines, which are all for later ticks.
spec fn is_before_log(log: MatchLog, link: Link, tick: Int) -> Bool {
  log.first_tick() > 0
    and (any packet in log.packets { (packet.from, packet.to) == link })
    and every packet in log.packets {
      if (packet.from, packet.to) == link { tick < packet.tick }
    }
}

// Whether this link has lines, which are all for earlier ticks.
spec fn is_after_log(log: MatchLog, link: Link, tick: Int) -> Bool {
  (any packet in log.packets { (packet.from, packet.to) == link }) and every packet in log.packets {
    if (packet.from, packet.to) == link { packet.tick < tick }
  }
}

spec fn is_in_hand(log: MatchLog, link: Link, tick: Int, now: Int) -> Bool {
  is_before_log(log, link, tick) or has_reached(log, link, tick, now)
}

// Every rewind can be traced to another player's line, which has only just got through, and whose
// buttons aren't the ones that were guessed.
pub proof fn rewinds_for_a_line_that_differs(
  log: MatchLog,
  game: Game,
  index: Size,
  rewind: Rewind,
) {
  require game.is_rebuilt_from(log) and index < game.machines.size

  spec machine = game.machines[index]

  require machine.rewinds.has(rewind)

  spec tick = game.first_tick + rewind.to
  spec now = game.first_tick + rewind.at
  claim any remote in machine.remotes {
    link = (game.players[remote.player], game.players[machine.player])
    has_reached(log, link, tick, now)
      and not has_reached(log, link, tick, now - 1)
      and any packet in log.packets {
        (packet.from, packet.to) == link
          and packet.tick == tick
          and packet.buttons != belief(remote.feed, rewind.to, rewind.at - 1)
      }
  }

  if machine.remotes.first_where(it => surprises(it.feed, rewind.to, rewind.at)) is some(remote) {
    link = (game.players[remote.player], game.players[machine.player])

    // The input is there on the tick of the rewind.
    arrives_with_its_first_line(remote.feed, log, game.first_tick, link, rewind.to, rewind.at)

    // It wasn't on the tick before.
    arrives_with_its_first_line(remote.feed, log, game.first_tick, link, rewind.to, rewind.at - 1)
  }
}

// An excerpt can't say what was held before it, so no machine is ever surprised by the first line
// that it has from a player.
pub proof fn first_line_never_rewinds(
  log: MatchLog,
  game: Game,
  index: Size,
  row: Size,
  first: Packet,
  now: Int,
) {
  require game.is_rebuilt_from(log) and log.copies_agree() and log.first_tick() > 0
  require index < game.machines.size and row < game.machines[index].remotes.size

  spec remote = game.machines[index].remotes[row]
  spec link = (game.players[remote.player], game.players[game.machines[index].player])

  require log.packets.has(first) and (first.from, first.to) == link
  require every packet in log.packets {
    if (packet.from, packet.to) == link { first.tick <= packet.tick }
  }

  claim not surprises(remote.feed, first.tick - game.first_tick, now)
}

// A tick is confirmed just when it has run, and the log has brought every other player's inputs up
// to it, counting from where each link begins.
pub proof fn confirms_what_the_lines_brought(
  log: MatchLog,
  game: Game,
  index: Size,
  tick: Size,
  now: Int,
) {
  require game.is_rebuilt_from(log) and index < game.machines.size

  spec machine = game.machines[index]
  spec name = game.players[machine.player]
  claim (tick < machine.confirmed(now))
    == (tick <= now and every sender in game.players {
      sender == name or every earlier in 0..=tick {
        is_in_hand(log, (sender, name), game.first_tick + earlier, game.first_tick + now)
      }
    })

  prove every remote in machine.remotes {
    every earlier in 0..=tick {
      has_arrived(remote.feed, earlier, now) == is_in_hand(
        log,
        (game.players[remote.player], name),
        game.first_tick + earlier,
        game.first_tick + now,
      )
    }
  } by {
    arrives_with_its_first_line(
      remote.feed,
      log,
      game.first_tick,
      (game.players[remote.player], name),
      earlier,
      now,
    )
  }

  prove every remote in machine.remotes { game.players[remote.player] != name }
  prove every other in 0..game.players.size {
    if other != machine.player {
      machine.remotes[if other < machine.player { other } else { other - 1 }].player == other
    }
  }
}

// The inspector never blames a player for a tick that's past the end of the log or of their lines,
// and says that a machine has finished just when it has confirmed the log's last tick.
pub proof fn waits_only_within_the_log(log: MatchLog, game: Game, index: Size, now: Size) {
  require game.is_rebuilt_from(log) and index < game.machines.size

  spec seen = snapshot_of(game.machines[index], now)
  spec name = game.players[game.machines[index].player]
  spec tick = game.first_tick + seen.awaited
  claim every player in seen.waiting_for {
    tick < log.end_tick() and not is_after_log(log, (game.players[player], name), tick)
  }

  claim seen.is_finished == (game.first_tick + seen.confirmed == log.end_tick())

  prove every remote in game.machines[index].remotes {
    game.first_tick + remote.feed.end <= log.end_tick()
  }
}

// A player is to blame just when the log has yet to bring one of their inputs that's a window old,
// counting from where their link begins, and up to where it ends.
pub proof fn blames_what_the_lines_left_out(
  log: MatchLog,
  game: Game,
  index: Size,
  row: Size,
  window: Int,
  now: Int,
) {
  require game.is_rebuilt_from(log)
  require index < game.machines.size and row < game.machines[index].remotes.size

  spec remote = game.machines[index].remotes[row]
  spec link = (game.players[remote.player], game.players[game.machines[index].player])
  claim holds_up(remote.feed, window, now, 0) == any tick in 0..log.end_tick() - game.first_tick {
    tick <= now - window
      and not is_after_log(log, link, game.first_tick + tick)
      and not is_in_hand(log, link, game.first_tick + tick, game.first_tick + now)
  }

  prove every tick in 0..remote.feed.inputs.size {
    has_arrived(remote.feed, tick, now)
      == is_in_hand(log, link, game.first_tick + tick, game.first_tick + now)
  } by {
    arrives_with_its_first_line(remote.feed, log, game.first_tick, link, tick, now)
  }
}

proof fn arrives_with_its_first_line(
  feed: Feed,
  log: MatchLog,
  first_tick: Size,
  link: Link,
  tick: Size,
  now: Int,
) {
  require first_tick == log.first_tick() and first_tick + feed.inputs.size == log.end_tick()
  require is_feed_of(feed, log, first_tick, link)
  claim has_arrived(feed, tick, now) == is_in_hand(log, link, first_tick + tick, first_tick + now)

  prove every packet in log.packets {
    if (packet.from, packet.to) == link
        and packet.tick == first_tick + tick
        and packet.arrival_us is some(time) {
      arrival = (time * log.rate).ceil_div(1_000_000) - first_tick
      is_logged(log, first_tick, link, Delivery {
        tick,
        input: Input { buttons: packet.buttons, arrival },
      })
    }
  }
}

// Whether `extra` is another copy of `original`, which comes no sooner or is lost.
spec fn repeats(extra: Packet, original: Packet) -> Bool {
  (extra.tick, extra.from, extra.to, extra.buttons)
      == (original.tick, original.from, original.to, original.buttons)
    and if extra.arrival_us is some(time) { original.arrival_us is some(first) and first <= time }
}

// Whether `noisy` has all the lines of `clean`, in any order, and otherwise only copies of them.
spec fn adds_only_duplicates(noisy: MatchLog, clean: MatchLog) -> Bool {
  noisy.rate == clean.rate
    and (every original in clean.packets { noisy.packets.has(original) })
    and every extra in noisy.packets {
      any original in clean.packets { repeats(extra, original) }
    }
}

// Duplicates change nothing in the whole match, and nor does the order of the lines.
pub proof fn duplicate_lines_change_nothing(clean: MatchLog, noisy: MatchLog, a: Game, b: Game) {
  require clean.copies_agree() and adds_only_duplicates(noisy, clean)
  require a.is_rebuilt_from(clean) and b.is_rebuilt_from(noisy)
  claim a == b

  // Both logs cover the same ticks, and name the same players.
  prove a.first_tick == b.first_tick
  prove clean.end_tick() == noisy.end_tick()
  prove every name: Text { a.players.has(name) == b.players.has(name) }

  same_members_sorted(a.players, b.players, (x, y) => x < y)
  prove every name in a.players { is_sent_to(clean, name) == is_sent_to(noisy, name) }

  // A player's machine has the same feeds in both, and so it's the same machine.
  prove every x in a.machines {
    every y in b.machines {
      if x.player == y.player { identical(x, y) }
    }
  } by {
    prove every i in 0..x.remotes.size { x.remotes[i].feed == y.remotes[i].feed } by {
      feed_is_unchanged(
        clean,
        noisy,
        a.first_tick,
        (a.players[x.remotes[i].player], a.players[x.player]),
        x.remotes[i].feed,
        y.remotes[i].feed,
      )
    }

    feeds_settle_the_machine(x, y)
  }

  // Duplicates take no machine away.
  prove every x in a.machines { b.machines.has(x) }

  // Nor do they add one.
  prove every y in b.machines { a.machines.has(y) }

  same_members_sorted(a.machines, b.machines, (x, y) => x.player < y.player)
}

proof fn feed_is_unchanged(
  clean: MatchLog,
  noisy: MatchLog,
  first_tick: Size,
  link: Link,
  a: Feed,
  b: Feed,
) {
  require clean.copies_agree() and adds_only_duplicates(noisy, clean)
  require is_feed_of(a, clean, first_tick, link) and is_feed_of(b, noisy, first_tick, link)
  require first_tick == clean.first_tick() and first_tick + a.inputs.size == clean.end_tick()
  require first_tick == noisy.first_tick() and first_tick + b.inputs.size == noisy.end_tick()
  claim a == b

  prove every tick in 0..a.inputs.size { a.inputs[tick] == b.inputs[tick] } by {
    prove every now: Int { has_arrived(a, tick, now) == has_arrived(b, tick, now) } by {
      arrives_with_its_first_line(a, clean, first_tick, link, tick, now)

      // No copy comes before its original, so the same lines are first here.
      arrives_with_its_first_line(b, noisy, first_tick, link, tick, now)
    }
  }
}
