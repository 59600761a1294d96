import test_tabs { BrowserTab, css }
import ../helpers {
  arcs_drawn, choose_match, excerpt_log, go_to_tick, open_example, open_log, paste_log,
  point_at_tick, shown,
}

with test_tabs

fn click_tick(tab: BrowserTab, tick: Int) {
  point_at_tick(tab, "#stage", tick)
  tab.pointer_down()
  tab.pointer_up()
}

test "a match opens at its deepest rewind, and explains it" {
  tab = open_example()
  expect shown(tab, "#now, #elapsed") == "Tick 10 | at 0.200 s"
  expect shown(tab, "#machine-0 .event")
    == "Rewinds 5 ticks, to 5. There Bo held A+→, but it had guessed →. 1 other guess was wrong."
  expect shown(tab, "#machine-0 .replayed") == "5 | 6 | 7 | 8 | 9"
  expect shown(tab, "#machine-0 .slot-changed") == "→ A+→ | → A+→"
  expect shown(tab, "#machine-0 .confirmation")
    == "Confirmed up to tick 7. Waiting for tick 8 from Bo."
  expect shown(tab, "#machine-1 .event") == "No rewind: it guessed 1 late input right."
}

test "an input that overtakes another has arrived, but isn't confirmed" {
  tab = open_example()
  click_tick(tab, 8)
  expect shown(tab, "#machine-1 .slot-confirmed") == "- | - | - | ↓ | ↓ | ↓"
  expect shown(tab, "#machine-1 .slot-arrived") == "↓ B"
  expect shown(tab, "#machine-1 .slot-guessed") == "↓ | B"
  expect shown(tab, "#machine-1 .slot-changed") == "↓ B"
  expect shown(tab, "#machine-0 .event") == "No late input arrives."

  click_tick(tab, 0)
  expect shown(tab, ".confirmation")
    == "No tick is confirmed. Waiting for tick 0 from Bo. | Confirmed up to tick 0."
  expect tab.is_disabled("Previous tick")
}

test "the buttons visit every machine's rewinds in turn" {
  tab = open_example()
  expect tab.is_disabled("Next rewind")
  for tick in [9, 8, 4] {
    tab.click("Previous rewind")
    expect shown(tab, "#now") == "Tick {tick}"
  }

  expect tab.is_disabled("Previous rewind")
  tab.click("Try 2 ticks of delay")
  tab.click("Next rewind")
  expect shown(tab, "#now, .event b") == "Tick 7 | Rewinds 1 tick, to 6."
  tab.click("Next tick")
  expect shown(tab, "#now, .event b") == "Tick 8 | Rewinds 3 ticks, to 5."
}

test "among three players, the earliest wrong input is blamed, and the slowest player is named" {
  tab = open_log("rate 10\n0 Ana Cy - 0\n1 Ana Cy A 300\n0 Bo Cy B 300\n1 Bo Cy B lost")
  expect shown(tab, "#machine-2 .event")
    == "Rewinds 3 ticks, to 0. There Bo held B, but it had guessed none. 1 other guess was wrong."
  expect shown(tab, ".confirmation") == "Confirmed up to tick 0. Waiting for tick 1 from Bo."
}

test "picking a patch inspects its deepest rewind, and picks out that arc" {
  tab = open_example()
  tab.click("ticks 1–3")
  expect shown(tab, "#now") == "Tick 4"
  tab.click("Show every tick")
  expect arcs_drawn(tab, "#lane-0 .current") == ["4 to 2"]
}

test "zooming in keeps the inspected tick in view, and the view follows it" {
  tab = open_example()
  tab.click("Zoom in")
  expect shown(tab, "#shown") == "Showing ticks 5–11"
  for _ in 0..3 { tab.click("Previous rewind") }

  expect shown(tab, "#shown") == "Showing ticks 1–6"
}

test "the history reaches the start of a deep rewind" {
  tab = open_log("0 Ana Bo A 1000")
  expect tab.count(css(".replayed")) == 60 and tab.texts(css(".replayed"))[0] == "0"
}

test "a click that's a few pixels from a rewind picks it" {
  tab = open_log("rate 1000\n0 Ana Bo A 100\n499 Ana Bo B 500\n999 Ana Bo B 999")
  expect shown(tab, "#now") == "Tick 100"
  tab.point_at(css("#stage"), tab.bounding_box(css("#stage")).width / 2.0 + 5.0, 50.0)
  tab.pointer_down()
  tab.pointer_up()
  expect shown(tab, "#now") == "Tick 500"
}

test "an excerpt is explained with the log's own tick numbers" {
  tab = open_log("rate 10\n500 Bo Ana A 50000\n501 Bo Ana B 50300\n502 Bo Ana B 50400")
  expect shown(tab, "#now, #elapsed, .event b")
    == "Tick 503 | at 50.300 s | Rewinds 2 ticks, to 501."
  expect shown(tab, ".numbers span") == "500 | 501 | 502 | 503"
  expect shown(tab, ".confirmation") == "Confirmed up to tick 501. Waiting for tick 502 from Bo."
}

test "the inspector tells Player1 from Player2, and 0x0010 from 0x0020" {
  tab = open_log("0 Player1 Cy 0x0010 0\n1 Player1 Cy 0x0020 50\n0 Player2 Cy - 0")
  expect not tab.overflows_horizontally(css(each(".slot > *", ".row-names span")))
}

test "a patch's deepest rewind is in view, even if it happens well after the patch" {
  tab = open_log("rate 50\n0 Ana Bo - 0\n200 Ana Bo A 4400\n999 Ana Bo A 0")
  expect shown(tab, "#scope, #now") == "In ticks 101–200 | Tick 220"
  expect shows_playhead(tab)
}

fn shows_playhead(tab: BrowserTab) -> Bool {
  numbers =
    shown(tab, "#shown, #now").replace("–", " ").words().list().filter_map(it => it.to_int())
  [first, last, now] = numbers else panic("expected a range and a tick")
  first <= now <= last
}

test "whatever moves the playhead leaves it in view" {
  set_time_limit(120s)
  tab = open_example()
  choose_match(tab, "Tethered on a train")
  expect shows_playhead(tab)
  for patch in tab.texts(css(".rough")) {
    for control in [patch, "Next rewind", "Next tick", "Previous rewind", "Previous tick"] {
      tab.click(control)
      expect shows_playhead(tab)
      tab.click("Zoom in")
      expect shows_playhead(tab)
    }
  }
}

test "a machine that has confirmed the log's last tick says so, and waits for no more" {
  tab = open_log(excerpt_log)
  for tick in 103..=105 {
    go_to_tick(tab, tick)
    expect shown(tab, "#machine-1 .confirmation") == "Confirmed up to tick 102, the log's last."
  }

  paste_log(tab, "rate 50\n100 Bo Ana A 2090\n101 Bo Ana B 2050")
  go_to_tick(tab, 105)
  expect shown(tab, ".confirmation") == "Confirmed up to tick 101, the log's last."

  // Here the last tick is confirmed as it runs.
  paste_log(tab, "0 Bo Ana - 0\n1 Bo Ana - 0")
  expect shown(tab, ".confirmation") == "Confirmed up to tick 0."
  go_to_tick(tab, 1)
  expect shown(tab, ".confirmation") == "Confirmed up to tick 1, the log's last."
}
