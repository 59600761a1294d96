import test_tabs { BrowserTab, css }
import ../helpers { arcs_drawn, excerpt_log, go_to_tick, open_example, open_log, paste_log }

with test_tabs

fn outcome(tab: BrowserTab) -> Text { tab.texts(css("#outcome"))[0] }

// The example's rewinds are 2, 5, 1, 1 and 3 ticks deep.
test "the table has each delay's lag, rewinds, replayed ticks and deepest rewind" {
  tab = open_example()
  expect tab.texts(css("#scope")) == ["In the whole match"]
  expect tab.texts(css("tbody tr")) == [
    "+0 0 ms 5 12 5", "+1 20 ms 3 7 4", "+2 40 ms 2 4 3", "+3 60 ms 1 2 2", "+4 80 ms 1 1 1",
    "+5 100 ms 0 0 0", "+6 120 ms 0 0 0", "+7 140 ms 0 0 0", "+8 160 ms 0 0 0",
  ]
  expect (tab.attribute(css(".rewinds", text: "3"), "style") else "").contains(" 60%")
  expect (tab.attribute(css(".lag", text: "40 ms"), "style") else "").contains(" 25%")
  expect outcome(tab)
    .starts_with("Removing every rewind here would take 5 ticks (100 ms) of delay.")
}

test "a patch counts just the rewinds that go back into it" {
  tab = open_example()
  tab.click("ticks 1–3")
  expect tab.texts(css("tbody tr"))[..3] == ["+0 0 ms 2 3 2", "+1 20 ms 1 1 1", "+2 40 ms 0 0 0"]
  tab.type("Added delay", "1")
  expect outcome(tab)
    == "Every press would show 20 ms later. In return, rewinds go from 2 to 1, and replayed ticks from 3 to 1."

  tab.click("Show every tick")
  tab.click("Zoom in")
  tab.scroll_by(css("#stage"), 5000.0, 0.0)
  tab.click("Use ticks in view")
  expect tab.texts(css("#scope")) == ["In ticks 6–11"]
  expect tab.texts(css("tbody tr"))[0] == "+0 0 ms 2 4 3"
  tab.click("Clear")
  expect tab.texts(css("tbody tr"))[0] == "+0 0 ms 5 12 5"
}

test "trying a delay redraws the match, over the arcs that it had" {
  tab = open_example()
  tab.click("Try 2 ticks of delay")
  expect tab.value("Added delay") == "2"
  expect arcs_drawn(tab, "#lane-0 .arcs.slight") == ["8 to 5"]
  expect arcs_drawn(tab, "#lane-0 .recorded") == ["4 to 2", "10 to 5"]
  expect arcs_drawn(tab, "#lane-1 .arcs.slight") == ["7 to 6"]
  expect arcs_drawn(tab, "#lane-1 .recorded") == ["4 to 3", "8 to 7", "9 to 6"]
  expect tab.count(css(".strip rect")) == 4
  expect tab.texts(css(".totals li")).join(", ")
    == "6 late inputs, 3 guessed wrong, 2 rewinds, 4 ticks replayed, 0 overruns, 0 ticks over the window, with 2 ticks of added delay"
}

test "another match starts with no delay and no patch" {
  tab = open_example()
  tab.click("ticks 5–7")
  tab.click("Try 8 ticks of delay")
  paste_log(tab, "0 Ana Bo A 0")
  expect tab.value("Added delay") == "0" and tab.texts(css("#scope")) == ["In the whole match"]
  expect outcome(tab) == "There are no rewinds here to remove."
}

const calm = "There are no rewinds here to remove."
const only_replayed = "These ticks are replayed only by rewinds that go back before them."

fn select(tab: BrowserTab, first: Int, last: Int) {
  go_to_tick(tab, first)
  tab.press("i")
  go_to_tick(tab, last)
  tab.press("o")
}

test "the middle of a deep rewind has no rewinds of its own, but isn't called calm" {
  tab = open_log(excerpt_log)
  select(tab, 103, 104)
  expect tab.texts(css(".rewinds")) == List.filled(9, Text("0"))
  expect outcome(tab) == only_replayed
  for (first, last) in [(100, 101), (105, 105)] {
    select(tab, first, last)
    expect outcome(tab) == calm
  }
}

// The second machine rewinds from 3 to 1, and from 4 to 3. The delay removes both from the drawing.
test "a patch is called calm just if none of it was replayed as recorded" {
  set_time_limit(120s)
  tab = open_log("rate 10\n0 Bo Ana - 0\n0 Ana Bo - 0\n1 Ana Bo A 300\n3 Ana Bo B 400")
  tab.click("Try 2 ticks of delay")
  for first in 0..5 {
    for last in first..5 {
      select(tab, first, last)
      expected = if first <= 1 <= last or first <= 3 <= last {
        "In return,"
      } else if first <= 2 <= last {
        only_replayed
      } else {
        calm
      }

      expect outcome(tab).starts_with("Every press would show 200 ms later. {expected}")
    }
  }
}
