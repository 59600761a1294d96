// Logs that are cut from the middle of a match, with figures that were worked out by hand.
import test_tabs { css }
import ./helpers { cells_drawn, excerpt_log, go_to_tick, open_log, paste_log, shown, totals }

with test_tabs

test "an excerpt doesn't rewind or wait for what came before it, in any order and with duplicates" {
  noisy = excerpt_log.lines().reversed().join("\n") + "\n100 Bo Ana A 2200"
  tab = open_log([Text(excerpt_log), noisy][each(0..2)])
  expect totals(tab)
    == "4 late inputs, 1 guessed wrong, 1 rewind, 3 ticks replayed, 0 overruns, 0 ticks over the window"
  expect shown(tab, "#now, #machine-0 .event")
    == "Tick 105 | Rewinds 3 ticks, to 102. There Bo held B, but it had guessed A."

  go_to_tick(tab, 102)
  expect shown(tab, "#machine-1 .confirmation")
    == "Confirmed up to tick 101. Waiting for tick 102 from Ana."
  go_to_tick(tab, 103)
  expect shown(tab, "#machine-1 .event") == "No rewind: it guessed 1 late input right."

  tab.click("Try 1 tick of delay")
  expect totals(tab)
    == "3 late inputs, 1 guessed wrong, 1 rewind, 2 ticks replayed, 0 overruns, 0 ticks over the window, with 1 tick of added delay"
  tab.click("Next rewind")
  expect shown(tab, "#now, .event b") == "Tick 104 | Rewinds 2 ticks, to 102."
}

test "the same lines from tick 0 aren't an excerpt" {
  tab = open_log("rate 50\n0 Bo Ana A 50\n1 Bo Ana A 70\n2 Bo Ana B 90\n2 Ana Bo X 50")
  expect totals(tab)
    == "4 late inputs, 3 guessed wrong, 3 rewinds, 7 ticks replayed, 0 overruns, 0 ticks over the window, 2 inputs never arrived"
  go_to_tick(tab, 5)
  expect shown(tab, "#machine-1 .confirmation")
    == "No tick is confirmed. Waiting for tick 0 from Ana."
}

test "a link begins at a lost line, which gives the first guess but never arrives" {
  tab = open_log(excerpt_log.replace("A 2050", "A lost"))
  expect totals(tab)
    == "3 late inputs, 1 guessed wrong, 1 rewind, 3 ticks replayed, 0 overruns, 0 ticks over the window, 1 input never arrived"
  go_to_tick(tab, 104)
  expect shown(tab, "#machine-0 .event") == "No rewind: it guessed 1 late input right."
  go_to_tick(tab, 105)
  expect shown(tab, "#machine-0 .confirmation")
    == "No tick is confirmed. Waiting for tick 100 from Bo."
}

test "an input that overtakes a link's first line is guessed from that line" {
  tab = open_log("rate 50\n100 Bo Ana A 2090\n101 Bo Ana B 2050")
  expect totals(tab)
    == "2 late inputs, 1 guessed wrong, 1 rewind, 2 ticks replayed, 0 overruns, 0 ticks over the window"
  expect shown(tab, "#now, .event")
    == "Tick 103 | Rewinds 2 ticks, to 101. There Bo held B, but it had guessed A."
  go_to_tick(tab, 105)
  expect shown(tab, ".event") == "No rewind: it guessed 1 late input right."
}

test "a link's earlier ticks are drawn as before the log, with a key and no buttons" {
  tab = open_log(excerpt_log)
  expect cells_drawn(tab, "#lane-1 .before_log", length: 6) == [0, 1]
  expect cells_drawn(tab, "#lane-0 .before_log", length: 6).is_empty()
  expect shown(tab, "#lane-1 .real") == "X"
  expect tab.count(css("#machine-1 .slot-before_log")) == 2
  expect shown(tab, "#machine-1 .slot > *") == "X | X | X | X"
  expect tab.count(css(".legend li", text: "Before the log")) == 2

  paste_log(tab, "0 Bo Ana A 0\n2 Ana Bo X 0")
  expect tab.count(css(".legend li", text: "Before the log")) == 0
}

test "a link with no lines never arrives, in an excerpt too" {
  tab = open_log("rate 50\n100 Bo Ana A 2000\n101 Cy Bo X 2020")
  expect totals(tab).ends_with("4 inputs never arrived")
  expect shown(tab, ".confirmation")
    == "No tick is confirmed. Waiting for tick 100 from Cy. | No tick is confirmed. Waiting for tick 100 from Ana."
}

test "the page says what it assumed, just if the log starts after tick 0" {
  tab = open_log("1 Bo Ana A 0")
  expect shown(tab, "#assumed").starts_with("This log is an excerpt, so the page assumes that")
  paste_log(tab, "1 Bo Ana A 0\n0 Ana Bo X lost")
  expect tab.count(css("#assumed")) == 0
}
