// Logs that the page reads otherwise than their writer may have meant. README.md warns of each.
import test_tabs
import ./helpers { open_log, open_with_window, paste_log, shown, totals }

with test_tabs

const one_late_press = "0 Bo Ana - 0\n1 Bo Ana A 100"

test "a rate that follows a comment's mark is ignored" {
  tab = open_with_window("# rate 120\n{one_late_press}", 8)
  expect totals(tab).ends_with(", 5 ticks replayed, 0 overruns, 0 ticks over the window")
  paste_log(tab, "rate 120\n{one_late_press}")
  expect totals(tab).ends_with(", 11 ticks replayed, 1 overrun, 3 ticks over the window")
  expect shown(tab, ".overrun") == "Ana, ticks 9–11"
}

test "a negative time is on time, and isn't a loss" {
  tab = open_log("rate 50\n{one_late_press.replace("100", "-1")}")
  expect totals(tab)
    == "0 late inputs, 0 guessed wrong, 0 rewinds, 0 ticks replayed, 0 overruns, 0 ticks over the window"
}

test "a comma splits a space-separated line, even inside quotes" {
  tab = open_log("tick from to buttons arrival_ms note\n1 Bo Ana A 40 \"wifi, weak\"")
  expect shown(tab, "dialog .alert") == "Line 2: Expected 6 fields, but found 2."
}

test "a lost line's buttons are believed" {
  tab = open_log("0 Bo Ana - 0\n1 Bo Ana - lost\n1 Bo Ana A 100")
  expect shown(tab, "dialog .alert") == "Line 3: Line 2 gives Bo other buttons for tick 1."
}

test "a spectator is a player whose inputs never arrive" {
  tab = open_log("0 Bo Ana - 0\n0 Bo Cam - 0")
  expect shown(tab, "#machine-0 .confirmation")
    == "No tick is confirmed. Waiting for tick 0 from Cam."
}

test "a plus always joins buttons" {
  tab = open_log("rate 50\n0 Bo Ana +1+0 0\n1 Bo Ana +0+1 100")
  expect totals(tab).starts_with("1 late input, 0 guessed wrong, ")
}

test "a quoted field can't span lines, and a quoted comment isn't one" {
  tab = open_log("0,Bo,Ana,\"A\nB\",40")
  expect shown(tab, "dialog .alert")
    == "Line 1: A field that starts with a quote has to end with one."
  tab.click("Cancel")
  paste_log(tab, `"# Monday, office",,,,`)
  expect shown(tab, "dialog .alert") == "Line 1: A player's name is missing."
}
