// Logs that are too long to edit in the dialog's box.
import test_tabs { BrowserTab, css }
import ../helpers { choose_match, open_example, open_file, open_log, shown, totals }

with test_tabs

// Ten minutes of four players, whose inputs are all four ticks late.
fn ten_minutes() -> Text {
  players = ["Ana", "Bo", "Cy", "Dev"]
  var text = "rate 50\n"
  for tick in 0..36_000 {
    buttons = if tick / 10 % 2 == 0 { "A+Left" } else { "B" }
    for from in players {
      for to in players {
        if to != from { text.add("{tick} {from} {to} {buttons} {20 * tick + 70}\n") }
      }
    }
  }

  text
}

const ten_minutes_totals = "432,000 late inputs, 43,200 guessed wrong, 14,400 rewinds, "
  + "57,600 ticks replayed, 0 overruns, 0 ticks over the window"

test "ten minutes of four players are pasted as a count of lines, and rebuilt" {
  set_time_limit(180s)
  tab = open_example()
  tab.click("Paste a log")
  tab.paste("Log", ten_minutes())
  expect shown(tab, ".long-log b") == "432,001 lines"
  tab.click("Rebuild the match")
  expect totals(tab) == ten_minutes_totals

  tab.click("Paste a log")
  expect tab.value("Log") == ""
  tab.click("Bring back the last log")
  expect shown(tab, ".long-log b") == "432,001 lines"
}

test "they're the same match as a file" {
  set_time_limit(180s)
  expect totals(open_file(ten_minutes())) == ten_minutes_totals
}

test "a mistake in them names its line, and the draft stays until it's cleared" {
  set_time_limit(180s)
  tab = open_example()
  tab.click("Paste a log")
  tab.paste("Log", ten_minutes() + "5 Ana Bo")
  expect shown(tab, ".long-log b") == "432,002 lines"
  tab.click("Rebuild the match")
  expect shown(tab, "dialog .alert") == "Line 432002: Expected 5 fields, but found 3."
  tab.click("Cancel")
  tab.click("Paste a log")
  expect shown(tab, ".long-log b") == "432,002 lines"
  tab.click("Clear the log")
  expect tab.value("Log") == "" and tab.is_focused("Log")
}

// The limits are README.md's. Any more in the box would slow each key, however it got there.
fn is_counted(tab: BrowserTab, lines: Int) -> Bool {
  tab.count(css("textarea")) == 0 and shown(tab, ".long-log b") == lines.with_noun("line", "lines")
}

test "no log past the limits is put in the box, and each gives the match that its file does" {
  set_time_limit(120s)
  (ending, lines, note) =
    each(("\n", 5001, 0), ("\r\n", 5001, 0), ("\r", 5001, 0), ("\n", 2, 125_000))
  var rows: List<Text> = ["\u{feff}tick,from,to,buttons,arrival_ms,note"]
  for tick in 0..lines - 1 {
    rows.push("{tick},Zoë,Ana,\"→\u{a0}{tick % 3}\",{17 * tick + 40},{"é".repeat(note)}")
  }

  (first, second) = (rows[..lines / 2].join(ending) + ending, rows[lines / 2..].join(ending))
  tab = open_file(first + second)
  from_file = shown(tab, ".totals, .links, .senders")
  choose_match(tab, "A tiny example")

  // Neither half of a log of many lines is too long by itself.
  tab.click("Paste a log")
  for part in [first, second] { tab.paste("Log", part) }

  expect is_counted(tab, lines)
  tab.click("Rebuild the match")
  expect shown(tab, ".totals, .links, .senders") == from_file
  tab.click("Paste a log")
  tab.click("Bring back the last log")
  expect is_counted(tab, lines)
}

test "a log at the limits can still be edited" {
  set_time_limit(120s)
  text = each("#\n".repeat(5000), "#".repeat(250_000))
  tab = open_log(text)
  expect tab.value("Log") == text
}

test "a long paste replaces what's selected, and one after it is added on a new line" {
  set_time_limit(120s)
  padding = "#\n".repeat(5000)
  tab = open_example()
  tab.click("Paste a log")
  tab.paste("Log", "0 Zoë Ana → 0\noops 100")
  for key in ["left", "left", "left", "shift+home"] { tab.press(key) }

  tab.paste("Log", "{padding}1 Zoë Ana A ")
  expect is_counted(tab, 5002)
  tab.paste("Log", "0 Ana Zoë X 50")
  expect is_counted(tab, 5003)
  tab.click("Rebuild the match")
  expect totals(tab).starts_with("2 late inputs, 2 guessed wrong, 2 rewinds, 8 ticks replayed")
}
