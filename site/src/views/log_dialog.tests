import test_tabs { css, open_tab }
import ../helpers { choose_match, open_example, open_file, open_log, paste_log, shown, totals }

with test_tabs

const example_totals = "19 late inputs, 6 guessed wrong, 5 rewinds, 12 ticks replayed, "
  + "0 overruns, 0 ticks over the window"

test "the example can be filled in and rebuilt" {
  tab = open_tab("/")
  tab.click("Paste a log")
  expect tab.is_disabled("Rebuild the match")
  tab.click("Fill in an example")
  expect tab.is_disabled("Fill in an example")
  tab.click("Rebuild the match")
  expect totals(tab) == example_totals
  expect tab.is_visible("Pasted log") and not tab.is_visible("Another match")
}

test "duplicates change nothing on the page, however they're spelled and however late they come" {
  tab = open_example()
  clean = "rate 1000\n0 Ana Bo A+B 3\n1 Ana Bo - 5\n"
  paste_log(tab, clean)
  expect shown(tab, "#now, .event b") == "Tick 5 | Rewinds 4 ticks, to 1."
  before = tab.screen()
  paste_log(tab, "1, Ana, Bo, none, 99999999999.999\n0 Ana Bo B+A lost\n{clean}0 Ana Bo B+A+B 4")
  expect tab.screen() == before
}

test "a mistake names its line, and leaves the match and the draft as they were" {
  tab = open_log("0 Ana Bo A 40\n1 Ana Bo A")
  expect shown(tab, "dialog .alert") == "Line 2: Expected 5 fields, but found 4."
  tab.click("Cancel")
  expect totals(tab) == example_totals

  tab.click("Paste a log")
  expect tab.value("Log") == "0 Ana Bo A 40\n1 Ana Bo A"
  tab.click("Rebuild the match")
  tab.type("Log", "0 Ana Bo A lost")
  expect tab.count(css("dialog .alert")) == 0
  tab.click("Rebuild the match")
  expect tab.texts(css(".totals li")).last() == "1 input never arrived"
}

test "a mistake's message and its mark come and go together" {
  refused = "0 Ana Bo A 40\noops"
  tab = open_log(refused)
  said = "oops | Line 2: Expected 5 fields, but found 1."
  expect shown(tab, "dialog .is-marked, dialog .alert") == said
  for (text, expected) in [("{refused}!", ""), (refused, said)] {
    tab.type("Log", text)
    expect shown(tab, "dialog .is-marked, dialog .alert") == expected
  }
}

test "a downloaded log opens as the same match" {
  tab = open_tab("/")
  before = totals(tab)
  tab.click(css("#match-menu"))
  tab.click("Download this match's log")
  tab.add_file("saved.csv", "text/csv", tab.downloads()[0].body)
  tab.click("Another match")
  tab.click("Paste a log")
  tab.drop_files(css(".drop-zone"), ["saved.csv"])
  expect tab.is_visible("saved.csv")
  expect totals(tab) == before
}

test "a file that isn't text is refused by name" {
  tab = open_example()
  tab.add_file("capture.bin", "application/octet-stream", [0xff, 0xfe, 0xfd])
  tab.click("Paste a log")
  tab.drop_files(css(".drop-zone"), ["capture.bin"])
  expect shown(tab, "dialog .alert") == "capture.bin wasn't opened. It isn't UTF-8 text."
}

// Ana changes buttons every ten ticks, and is three ticks late. All of Bo's inputs come at the end.
test "half an hour of play opens, even if one side of it arrives in a single burst" {
  set_time_limit(120s)
  var text = "rate 50\n"
  for tick in 0..107_990 {
    buttons = if tick / 10 % 2 == 0 { "A" } else { "B" }
    text.add("{tick} Ana Bo {buttons} {tick * 20 + 50}\n{tick} Bo Ana X {107_999 * 20}\n")
  }

  tab = open_file(text)
  expect totals(tab)
    == "215,980 late inputs, 118,789 guessed wrong, 10,800 rewinds, 140,396 ticks replayed, "
      + "1 overrun, 107,991 ticks over the window"
}

const fast_run = "rate 50\n0 Bo Ana - 0\n1 Bo Ana A 40\n"
const slow_run = "rate 50\n0 Bo Ana - 0\n1 Bo Ana A 300\n"

test "a second log that's pasted isn't added to the first, and can be brought back" {
  tab = open_example()
  for (run, replayed, overruns) in [
    (fast_run, "1 tick replayed", ""),
    (slow_run, "14 ticks replayed", "Ana, ticks 9–14"),
  ] {
    tab.click("Paste a log")
    tab.paste("Log", run)
    tab.click("Rebuild the match")
    expect tab.texts(css(".totals li"))[3] == replayed and shown(tab, ".overrun") == overruns
  }

  choose_match(tab, "A tiny example")
  tab.click("Paste a log")
  expect tab.value("Log") == ""
  tab.click("Bring back the last log")
  expect tab.value("Log") == slow_run and tab.is_focused("Log")
}

test "two machines' files are refused together, and open once they're joined" {
  (ana, bo) = ("rate 50\n0,Bo,Ana,-,0\n1,Bo,Ana,-,20\n", "rate 50\n0,Ana,Bo,-,0\n1,Ana,Bo,A,300\n")
  tab = open_example()
  tab.add_file("ana.csv", "text/csv", ana.bytes)
  tab.add_file("bo.csv", "text/csv", bo.bytes)
  tab.add_file("both.csv", "text/csv", "{ana}{bo}".bytes)
  tab.click("Paste a log")
  tab.drop_files(css(".drop-zone"), ["ana.csv", "bo.csv"])
  expect totals(tab) == example_totals
  expect shown(tab, "dialog .alert")
    == "Open one file at a time. To see several machines together, join their logs into one."

  tab.drop_files(css(".drop-zone"), ["both.csv"])
  expect tab.texts(css(".totals li"))[2..4] == ["1 rewind", "14 ticks replayed"]
  expect shown(tab, ".overrun") == "Bo, ticks 9–14"
}
