// A match that was worked out by hand, in which the last player and the last machine matter.
import test_tabs { BrowserTab, css }
import ./helpers { arcs_drawn, open_log, shown, totals }

with test_tabs

table held(player: Str, tick: Int) -> Str {
  "Ana" | 2..=11 => "A"
  "Bo"  | 3..=11 => "B"
  "Cy"  | 5..=11 => "C"
  "Dev" | 1..=6  => "D"
  _     | _      => "-"
}

table ticks_late(to: Str, from: Str, tick: Int) -> Int {
  "Ana" | "Bo"  | 3 => 3
  "Ana" | "Cy"  | 1 => 3
  "Ana" | "Dev" | 1 => 5
  "Bo"  | "Cy"  | 5 => 1
  "Cy"  | "Dev" | 7 => 4
  "Dev" | "Ana" | 2 => 1
  "Dev" | _     | 5 => 2
  _     | _     | _ => 0
}

// It has twelve ticks, as the example does, so the same helpers can read its drawings.
fn open_four_players() -> BrowserTab {
  players = ["Dev", "Cy", "Bo", "Ana"]
  var text = "rate 10\n"
  for from in players {
    for to in players.filter(other => other != from) {
      for tick in 0..12 {
        arrival_ms = 100 * (tick + ticks_late(to, from, tick))
        text.add("{tick} {from} {to} {held(from, tick)} {arrival_ms}\n")
      }
    }
  }

  open_log(text)
}

fn arcs_by_machine(tab: BrowserTab, selector: Str) -> List<Text> {
  List.filled_by(4, player => arcs_drawn(tab, "#lane-{player} {selector}").join(", "))
}

test "each of four machines is drawn with its own rewinds" {
  tab = open_four_players()
  expect arcs_by_machine(tab, ".arcs.slight") == ["", "6 to 5", "", "3 to 2, 7 to 5"]
  expect arcs_by_machine(tab, ".arcs.felt") == ["6 to 1", "", "11 to 7", ""]
  expect [1, 2, 3, 4].map(strip => tab.count(css(".strip:nth-of-type({strip}) rect")))
    == [5, 1, 4, 3]
  expect tab.texts(css(".senders:last-child span")) == ["Ana ›", "Bo ›", "Cy ›"]
  expect tab.texts(css("#lane-2 .guess")) == ["D"]

  tab.click("Try 2 ticks of delay")
  expect arcs_by_machine(tab, ".arcs.slight") == ["4 to 1", "", "9 to 7", ""]
  expect arcs_by_machine(tab, ".recorded") == ["6 to 1", "6 to 5", "11 to 7", "3 to 2, 7 to 5"]
}

test "the totals, the rough patches and the delay table count all four machines" {
  tab = open_four_players()
  expect totals(tab)
    == "9 late inputs, 6 guessed wrong, 5 rewinds, 13 ticks replayed, 0 overruns, 0 ticks over the window"

  // The patches and the table are about the recorded match, whichever delay is being tried.
  for delay in ["0", "2"] {
    tab.type("Added delay", delay)
    expect tab.texts(css(".rough")) == ["ticks 5–7", "ticks 0–2"]
    expect tab.texts(css(".choices tbody tr"))[..3]
      == ["+0 0 ms 5 13 5 0", "+1 100 ms 3 8 4 0", "+2 200 ms 2 5 3 0"]
  }

  expect totals(tab)
    == "4 late inputs, 3 guessed wrong, 2 rewinds, 5 ticks replayed, 0 overruns, 0 ticks over the window, with 2 ticks of added delay"
  tab.click("ticks 5–7")
  expect tab.texts(css(".choices tbody tr"))[..3]
    == ["+0 0 ms 3 7 4 0", "+1 100 ms 2 4 3 0", "+2 200 ms 1 2 2 0"]
  expect shown(tab, "#now") == "Tick 9"
}

test "the inspector names every player that a machine is waiting for" {
  tab = open_four_players()
  expect tab.texts(css(".event")) == [
    "Rewinds 5 ticks, to 1. There Dev held D, but it had guessed none. 1 other guess was wrong.",
    "Rewinds 1 tick, to 5. There Cy held C, but it had guessed none.",
    "No late input arrives.",
    "No late input arrives.",
  ]
  expect shown(tab, "#machine-3 .confirmation")
    == "Confirmed up to tick 4. Waiting for tick 5 from Ana, Bo, Cy."
  expect tab.texts(css("#machine-3 .row-names span")) == ["Ana", "Bo", "Cy"]
  expect tab.texts(css("#machine-3 .slot-guessed")) == ["A", "B", "-"]

  tab.click("Previous rewind")
  expect shown(tab, "#now, #machine-0 .confirmation")
    == "Tick 3 | Confirmed up to tick 0. Waiting for tick 1 from Cy, Dev."
}

test "added delay confirms ticks sooner" {
  tab = open_four_players()
  for _ in 0..2 { tab.click("Previous tick") }

  expect shown(tab, "#now, #machine-0 .confirmation")
    == "Tick 4 | Confirmed up to tick 0. Waiting for tick 1 from Dev."
  tab.click("Try 2 ticks of delay")
  expect shown(tab, "#now, #machine-0 .confirmation") == "Tick 4 | Confirmed up to tick 4."
}
