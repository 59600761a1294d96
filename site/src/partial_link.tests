// A link that both begins late and ends early, with figures that were worked out by hand.
import test_tabs { BrowserTab, css }
import ./helpers {
  column, delay_for, go_to_tick, links, open_log, open_with_window, select, shown, totals,
}

with test_tabs

// A tick lasts 20 ms, and the timeline runs to tick 108.
const bo_in_the_middle = """
  rate 50
  100 Cy Ana - 2000
  101 Cy Ana - 2020
  102 Cy Ana - 2040
  103 Cy Ana - 2060
  104 Cy Ana - 2080
  105 Cy Ana X 2160
  102 Bo Ana A 2100
  103 Bo Ana B 2120
  """

const cy_loses_one = bo_in_the_middle.replace("104 Cy Ana - 2080", "104 Cy Ana - lost")
const bo_stops = "Bo's lines to Ana stop at tick 103. "

// How each tick in Bo's row of the inspector is drawn, and what's in it.
fn bo_slots(tab: BrowserTab) -> List<Text> {
  row = ".rows > :nth-child(2)"
  List.filled_by(tab.count(css("{row} .slot")), i => {
    slot = "{row} .slot:nth-child({i + 1})"
    looks = ["before_log", "confirmed", "arrived", "guessed", "after_log", "changed"].filter(
      look => tab.count(css("{slot}.slot-{look}")) == 1
    )
    struck = tab.texts(css("{slot} > s")).map(was => "({was})")
    (looks.map(look => Text(look)) + struck + tab.texts(css("{slot} > span"))).join(" ")
  })
}

test "a link's ticks are before the log, then its own, and then after the log" {
  tab = open_with_window(bo_in_the_middle, 2)
  expect totals(tab)
    == "3 late inputs, 2 guessed wrong, 2 rewinds, 6 ticks replayed, 2 overruns, 3 ticks over the window"
  expect shown(tab, "#assumed").starts_with("This log is an excerpt")
  expect shown(tab, "#stopped").starts_with(bo_stops)

  go_to_tick(tab, 106)
  expect shown(tab, ".event") == "Rewinds 3 ticks, to 103. There Bo held B, but it had guessed A."
  expect shown(tab, ".confirmation") == "Confirmed up to tick 103. Waiting for tick 105 from Cy."
  expect bo_slots(tab) == [
    "before_log",
    "before_log",
    "confirmed A",
    "confirmed changed (A) B",
    "guessed after_log changed (A) B",
    "guessed after_log changed (A) B",
    "guessed B",
  ]
  expect shown(tab, ".legend li:has(> [class*=slot-])")
    == "Confirmed | Arrived, not yet confirmed | Guessed | Before the log | After the log | Changed by this rewind"
  expect shown(tab, ".legend li:has(> .slot-guessed)") == "Guessed | After the log"
}

test "delay for everyone clears the overruns, and delay for that link's sender leaves one" {
  tab = open_with_window(bo_in_the_middle, 2)
  expect column(tab, :replayed) == "6 4 2 0 0 0 0 0 0"
  expect column(tab, :over) == "3 0 0 0 0 0 0 0 0"

  delay_for(tab, "Bo")
  expect column(tab, :replayed) == "6 5 4 3 3 3 3 3 3"
  expect column(tab, :over) == "3 1 1 1 1 1 1 1 1"
  expect shown(tab, "#advice") == "No delay for Bo alone keeps these ticks within the window."

  tab.click("Try 2 ticks of delay")
  expect shown(tab, ".overrun") == "Ana, tick 107"
  expect links(tab) == ["Cy to Ana 0 3 3 0 1", "Bo to Ana 1 1 1 0 0"]
}

test "the page names both the link that stops and the input that's lost" {
  tab = open_with_window(cy_loses_one, 2)
  expect shown(tab, ".overrun") == "Ana, ticks 104–108"
  expect shown(tab, "#stopped").starts_with(bo_stops)
  expect shown(tab, "#advice")
    == "No delay keeps these ticks within the window: tick 104 from Cy never reaches Ana."

  select(tab, 100, 105)
  for (whom, ending) in [("Everyone", "of delay."), ("Bo", "of delay for Bo.")] {
    delay_for(tab, whom)
    expect shown(tab, "#advice") == "Staying within the window here takes 1 tick (20 ms) {ending}"
  }
}

test "its download is the match as recorded, whatever delay is being tried" {
  tab = open_with_window(cy_loses_one, 2)
  figures = ".totals, .choices tbody tr, .links tbody tr, #advice, #stopped"
  recorded = shown(tab, figures)
  delay_for(tab, "Bo")
  tab.click("Try 2 ticks of delay")
  expect shown(tab, figures) != recorded

  tab.click(css("#match-menu"))
  tab.click("Download this match's log")
  tab.add_file("saved.csv", "text/csv", tab.downloads()[0].body)
  tab.click("Paste a log")
  tab.drop_files(css(".drop-zone"), ["saved.csv"])
  expect tab.is_visible("saved.csv") and tab.value("Delay for") == ""
  expect shown(tab, figures) == recorded
}

test "a refused file or draft leaves a long draft as it was, and the last log can still come back" {
  tab = open_log(bo_in_the_middle)
  tab.click("Paste a log")
  tab.paste("Log", "#\n".repeat(5001))
  expect tab.is_disabled("Fill in an example") and tab.is_disabled("Bring back the last log")

  tab.add_file("bad.csv", "text/csv", "0 Bo Ana A".bytes)
  tab.drop_files(css(".drop-zone"), ["bad.csv"])
  expect shown(tab, "dialog .alert")
    == "bad.csv wasn't opened. Line 1: Expected 5 fields, but found 4."
  expect shown(tab, ".long-log b") == "5,001 lines"

  tab.click("Rebuild the match")
  expect shown(tab, "dialog .alert") == "The log has no input from one player to another."
  tab.click("Clear the log")
  expect tab.count(css("dialog .alert")) == 0
  tab.click("Bring back the last log")
  expect tab.value("Log") == bo_in_the_middle
}
