// Logs that are too long to edit in the dialog's box.
import test_tabs { css }
import ../helpers { open_example, open_file, shown, totals }

with test_tabs

// Ten minutes of four players, whose inputs are all four ticks late.
fn ten_minutes() -> Text {
  players = ["Ana", "Bo", "Cy", "Dev"]
  var text = "rate 50\n"
  for tick in 0..36_000 {
    buttons = if tick / 10 % 2 == 0 { "A+Left" } else { "B" }
    for from in players {
      for to in players {
        if to != from { text.add("{tick} {from} {to} {buttons} {20 * tick + 70}\n") }
      }
    }
  }

  text
}

const ten_minutes_totals = "432,000 late inputs, 43,200 guessed wrong, 14,400 rewinds, "
  + "57,600 ticks replayed, 0 overruns, 0 ticks over the window"

test "ten minutes of four players are pasted as a count of lines, and rebuilt" {
  set_time_limit(180s)
  tab = open_example()
  tab.click("Paste a log")
  tab.paste("Log", ten_minutes())
  expect shown(tab, ".long-log b") == "432,001 lines"
  tab.click("Rebuild the match")
  expect totals(tab) == ten_minutes_totals

  tab.click("Paste a log")
  expect tab.value("Log") == ""
  tab.click("Bring back the last log")
  expect shown(tab, ".long-log b") == "432,001 lines"
}

test "they're the same match as a file" {
  set_time_limit(180s)
  expect totals(open_file(ten_minutes())) == ten_minutes_totals
}

test "a mistake in them names its line, and the draft stays until it's cleared" {
  set_time_limit(180s)
  tab = open_example()
  tab.click("Paste a log")
  tab.paste("Log", ten_minutes() + "5 Ana Bo")
  expect shown(tab, ".long-log b") == "432,002 lines"
  tab.click("Rebuild the match")
  expect shown(tab, "dialog .alert") == "Line 432002: Expected 5 fields, but found 3."
  tab.click("Cancel")
  tab.click("Paste a log")
  expect shown(tab, ".long-log b") == "432,002 lines"
  tab.click("Clear the log")
  expect tab.value("Log") == "" and tab.is_focused("Log")
}
