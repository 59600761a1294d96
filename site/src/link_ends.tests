// Captures that stop at different ticks, with figures that were worked out by hand.
import test_tabs { css }
import ./helpers {
  cells_drawn, column, delay_for, go_to_tick, links, open_example, open_log, open_with_window,
  paste_log, shown, totals,
}

with test_tabs

// A tick lasts 20 ms, and the timeline runs to tick 6.
const bo_stops_early = """
  rate 50
  0 Bo Ana - 0
  1 Bo Ana A 60
  0 Ana Bo - 0
  1 Ana Bo - 20
  2 Ana Bo - 40
  3 Ana Bo - 60
  4 Ana Bo - 80
  5 Ana Bo X 120
  """

test "a capture that stops a second before the other isn't an outage" {
  var text = "rate 50\n"
  for tick in 0..150 {
    text.add("{tick} Ana Bo - {20 * tick + 30}\n")
    if tick < 100 { text.add("{tick} Bo Ana - {20 * tick + 30}\n") }
  }

  tab = open_example()
  expect tab.count(css("#stopped")) == 0
  paste_log(tab, text)
  expect totals(tab)
    == "250 late inputs, 0 guessed wrong, 0 rewinds, 0 ticks replayed, 0 overruns, 0 ticks over the window"
  expect links(tab) == ["Ana to Bo 2 2 2 0 0", "Bo to Ana 2 2 2 0 0"]
  expect shown(tab, "#advice") == "These ticks stay within the window."
  expect shown(tab, "#stopped")
    == "Bo's lines to Ana stop at tick 99. The page assumes that the capture stopped there, "
      + "and waits for nothing after a link's last line."
}

test "a link's later ticks are guessed, but never waited for or confirmed, even with duplicates" {
  noisy = bo_stops_early.lines().reversed().join("\n") + "\n1 Bo Ana A lost\n1 Bo Ana A 900"
  tab = open_with_window([Text(bo_stops_early), noisy][each(0..2)], 2)
  expect totals(tab)
    == "2 late inputs, 2 guessed wrong, 2 rewinds, 3 ticks replayed, 0 overruns, 0 ticks over the window"
  go_to_tick(tab, 6)
  expect tab.texts(css(".confirmation"))
    == ["Confirmed up to tick 1.", "Confirmed up to tick 5, the log's last."]
  expect tab.texts(css(".held-up")) == ["", ""]
  expect shown(tab, "#machine-0 .slot-guessed") == "A | A | A | A | A"
}

test "a link's later ticks are drawn as after the log, with a key" {
  tab = open_log(bo_stops_early)
  expect cells_drawn(tab, "#lane-0 .after_log", length: 7) == [2, 3, 4, 5]
  expect cells_drawn(tab, "#lane-0 .lost", length: 7).is_empty()
  expect cells_drawn(tab, "#lane-1 .after_log", length: 7).is_empty()
  expect shown(tab, "#lane-0 .real") == "- | A"
  go_to_tick(tab, 6)
  expect shown(tab, ".slot.slot-after_log") == "A | A | A | A"
  expect tab.count(css(".legend li", text: "After the log")) == 2
  expect tab.count(css(".legend li", text: "Never arrived")) == 0

  paste_log(tab, bo_stops_early + "\n5 Bo Ana A lost")
  expect tab.count(css(".legend li", text: "After the log")) == 0
  expect tab.count(css(".legend li", text: "Never arrived")) == 1
}

test "a link ends at a lost line, which is still waited for" {
  tab = open_with_window(bo_stops_early + "\n2 Bo Ana A lost", 2)
  expect totals(tab).ends_with(", 1 overrun, 3 ticks over the window, 1 input never arrived")
  expect shown(tab, ".overrun") == "Ana, ticks 4–6"
  expect links(tab)[0] == "Bo to Ana 0 2 2 1 3"
  expect shown(tab, "#advice")
    == "No delay keeps these ticks within the window: tick 2 from Bo never reaches Ana."
  expect shown(tab, "#stopped").starts_with("Bo's lines to Ana stop at tick 2. ")
}

test "a machine still waits for one link after another has ended" {
  tab = open_with_window(
    "rate 50\n0 Cy Ana - 0\n0 Bo Ana - 0\n1 Bo Ana - 20\n2 Bo Ana A 140\n3 Bo Ana A 140",
    2,
  )
  expect totals(tab).ends_with(" 1 rewind, 5 ticks replayed, 1 overrun, 3 ticks over the window")
  expect shown(tab, "#now, .event b, .confirmation")
    == "Tick 7 | Rewinds 5 ticks, to 2. | Confirmed up to tick 0."
  expect shown(tab, ".overrun") == "Ana, ticks 4–6"
  go_to_tick(tab, 5)
  expect shown(tab, ".held-up, .confirmation")
    == "Over the window, held up by Bo. | Confirmed up to tick 0. Waiting for tick 2 from Bo."
  expect links(tab) == ["Bo to Ana 0 5 5 0 3", "Cy to Ana 0 0 0 0 0"]
  for (whom, ending) in [("Everyone", "of delay."), ("Bo", "of delay for Bo.")] {
    delay_for(tab, whom)
    expect column(tab, :over) == "3 2 1 0 0 0 0 0 0"
    expect shown(tab, "#advice") == "Staying within the window here takes 3 ticks (60 ms) {ending}"
  }
}

test "the page names the link that ends first, by the log's numbers, and no link without lines" {
  tab = open_example()
  for (lines, named) in [
    ("100 Bo Ana - 0\n102 Ana Bo - 0\n101 Ana Cy - 0", "Bo's lines to Ana stop at tick 100"),
    ("0 Cy Ana - 0\n0 Bo Dev - 0\n0 Bo Cy - 0\n1 Ana Bo - 0", "Bo's lines to Cy stop at tick 0"),
    ("0 Bo Bo - 0\n1 Bo Ana - 0\n1 Cy Bo - 0", ""),
  ] {
    paste_log(tab, lines)
    expect shown(tab, "#stopped").cut('.').0 == named
  }
}

test "that sentence fits a phone, however long the names are" {
  name = "n".repeat(80)
  tab = open_log("0 {name} Ana - 0\n1 Ana {name} - 0")
  tab.resize(360, 740)
  expect not tab.overflows_horizontally(css("#stopped"))
}
