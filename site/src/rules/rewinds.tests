import ./helpers { heard, input }

test "a late input that was guessed right causes no rewind" {
  expect find_rewinds(heard([Feed([input("A", 0), input("A", 50)])])).is_empty()
}

test "a change that arrives on time causes no rewind" {
  expect find_rewinds(heard([Feed([input("A", 0), input("B", 1), input("X", -3)])])).is_empty()
}

test "a rewind goes to the earliest wrong tick, and not to the earliest late one" {
  burst = Feed([input("A", 0), input("A", 6), input("B", 6), input("X", 6)])
  expect find_rewinds(heard([burst])) == [Rewind { at: 6, to: 2 }]
}

test "two players' surprises in one tick make one rewind" {
  first = Feed([input("", 0), input("", 1), input("A", 4)])
  second = Feed([input("", 0), input("B", 4), input("B", 5)])
  expect find_rewinds(heard([first, second])) == [Rewind { at: 4, to: 1 }]
}

test "a guess can be right at first, and be spoiled by a rewind" {
  // Tick 1 is guessed as nothing, then as A once tick 0 has come, and turns out to be nothing.
  expect find_rewinds(heard([Feed([input("A", 3), input("", 5)])]))
    == [Rewind { at: 3, to: 0 }, Rewind { at: 5, to: 1 }]
}

// Runs a machine the way that a game would, keeping the buttons that it used for each tick.
fn play_out(feeds: [Feed], last_tick: Int) -> List<Rewind> {
  var used = feeds.map(_ => List<Text>())
  var rewinds = List<Rewind>()
  for now in 0..=last_tick {
    var start = now
    for player, feed in feeds {
      for tick in 0..min(now, feed.inputs.size) {
        came = feed.inputs[tick] else continue
        if came.arrival == now and came.buttons != used[player][tick] { start = min(start, tick) }
      }
    }

    if start < now { rewinds.push(Rewind { at: now, to: start }) }
    for player, feed in feeds {
      used[player].truncate(start)
      for tick in start..=now {
        var buttons: Text = used[player].last() else ""
        if tick < feed.inputs.size and feed.inputs[tick] is some(came) and came.arrival <= now {
          buttons = came.buttons
        }

        used[player].push(buttons)
      }
    }
  }

  rewinds
}

type Press = Int where 0 <= it <= 2
type Arrival = Int where -2 <= it <= 14

test "the rewinds are those of a machine that really plays the match" (
  drawn: List<List<(Press, Arrival)?>>,
) {
  feeds = drawn.map(items => Feed(items.map(item => {
    (press, arrival) = try item
    input(["", "A", "B"][press], arrival)
  })))

  expect find_rewinds(heard(feeds)) == play_out(feeds, 14)
}
