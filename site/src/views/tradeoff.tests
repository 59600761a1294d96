import test_tabs { BrowserTab, css }
import ../helpers {
  arcs_drawn, column, excerpt_log, open_example, open_log, open_with_window, paste_log, select,
  set_window, shown, totals, two_stalls, two_stalls_log, with_a_loss,
}

with test_tabs

// The example's rewinds are 2, 5, 1, 1 and 3 ticks deep.
test "the table has each delay's lag, rewinds, replayed ticks and deepest rewind" {
  tab = open_example()
  expect shown(tab, "#scope") == "In the whole match"
  expect tab.texts(css(".choices tbody tr")) == [
    "+0 0 ms 5 12 5 0", "+1 20 ms 3 7 4 0", "+2 40 ms 2 4 3 0", "+3 60 ms 1 2 2 0",
    "+4 80 ms 1 1 1 0", "+5 100 ms 0 0 0 0", "+6 120 ms 0 0 0 0", "+7 140 ms 0 0 0 0",
    "+8 160 ms 0 0 0 0",
  ]
  expect (tab.attribute(css(".rewinds", text: "3"), "style") else "").contains(" 60%")
  expect (tab.attribute(css(".lag", text: "40 ms"), "style") else "").contains(" 25%")
  expect shown(tab, "#outcome")
    .starts_with("Removing every rewind here would take 5 ticks (100 ms) of delay.")
}

test "a patch counts just the rewinds that go back into it" {
  tab = open_example()
  tab.click("ticks 1–3")
  expect tab.texts(css(".choices tbody tr"))[..3]
    == ["+0 0 ms 2 3 2 0", "+1 20 ms 1 1 1 0", "+2 40 ms 0 0 0 0"]
  tab.type("Added delay", "1")
  expect shown(tab, "#outcome")
    == "Every press would show 20 ms later. In return, rewinds go from 2 to 1, and replayed ticks from 3 to 1."

  tab.click("Show every tick")
  tab.click("Zoom in")
  tab.scroll_by(css("#stage"), 5000.0, 0.0)
  tab.click("Use ticks in view")
  expect shown(tab, "#scope") == "In ticks 6–11"
  expect tab.texts(css(".choices tbody tr"))[0] == "+0 0 ms 2 4 3 0"
  tab.click("Clear")
  expect tab.texts(css(".choices tbody tr"))[0] == "+0 0 ms 5 12 5 0"
}

test "trying a delay redraws the match, over the arcs that it had" {
  tab = open_example()
  tab.click("Try 2 ticks of delay")
  expect tab.value("Added delay") == "2"
  expect arcs_drawn(tab, "#lane-0 .arcs.slight") == ["8 to 5"]
  expect arcs_drawn(tab, "#lane-0 .recorded") == ["4 to 2", "10 to 5"]
  expect arcs_drawn(tab, "#lane-1 .arcs.slight") == ["7 to 6"]
  expect arcs_drawn(tab, "#lane-1 .recorded") == ["4 to 3", "8 to 7", "9 to 6"]
  expect tab.count(css(".strip rect")) == 4
  expect totals(tab)
    == "6 late inputs, 3 guessed wrong, 2 rewinds, 4 ticks replayed, 0 overruns, 0 ticks over the window, with 2 ticks of added delay"
}

test "another match starts with no delay and no patch" {
  tab = open_example()
  tab.click("ticks 5–7")
  tab.click("Try 8 ticks of delay")
  paste_log(tab, "0 Ana Bo A 0")
  expect tab.value("Added delay") == "0" and shown(tab, "#scope") == "In the whole match"
  expect shown(tab, "#outcome") == "There are no rewinds here to remove."
}

const calm = "There are no rewinds here to remove."
const only_replayed = "These ticks are replayed only by rewinds that go back before them."

test "the middle of a deep rewind has no rewinds of its own, but isn't called calm" {
  tab = open_log(excerpt_log)
  select(tab, 103, 104)
  expect tab.texts(css(".rewinds")) == List.filled(9, Text("0"))
  expect shown(tab, "#outcome") == only_replayed
  for (first, last) in [(100, 101), (105, 105)] {
    select(tab, first, last)
    expect shown(tab, "#outcome") == calm
  }
}

// The second machine rewinds from 3 to 1, and from 4 to 3. The delay removes both from the drawing.
test "a patch is called calm just if none of it was replayed as recorded" {
  set_time_limit(120s)
  tab = open_log("rate 10\n0 Bo Ana - 0\n0 Ana Bo - 0\n1 Ana Bo A 300\n3 Ana Bo B 400")
  tab.click("Try 2 ticks of delay")
  for first in 0..5 {
    for last in first..5 {
      select(tab, first, last)
      expected = if first <= 1 <= last or first <= 3 <= last {
        "In return,"
      } else if first <= 2 <= last {
        only_replayed
      } else {
        calm
      }

      expect shown(tab, "#outcome").starts_with("Every press would show 200 ms later. {expected}")
    }
  }
}

const within = "These ticks stay within the window."

fn takes(delay: Str) -> Text { "Staying within the window here takes {delay} of delay." }

// The Over column from +0 down, and what's said below it.
fn over(tab: BrowserTab) -> (Text, Text) { (column(tab, :over), shown(tab, "#advice")) }

test "the Over column and the advice follow the window, whichever row is picked" {
  tab = open_log(two_stalls(each(false, true)))
  expect over(tab) == ("0 0 0 0 0 0 0 0 0", within)
  set_window(tab, 5)
  expect over(tab) == ("0 0 0 0 0 0 0 0 0", within)
  set_window(tab, 4)
  expect over(tab) == ("2 0 0 0 0 0 0 0 0", takes("1 tick (20 ms)"))
  set_window(tab, 1)
  expect over(tab) == ("8 6 4 2 0 0 0 0 0", takes("4 ticks (80 ms)"))
  set_window(tab, 2)
  for delay in ["0", "1", "8"] {
    tab.type("Added delay", delay)
    expect over(tab) == ("6 4 2 0 0 0 0 0 0", takes("3 ticks (60 ms)"))
  }
}

test "they count just the selected ticks" {
  tab = open_with_window(two_stalls_log, 2)
  tab.click("Ana, ticks 7–9")
  expect over(tab) == ("4 2 1 0 0 0 0 0 0", takes("3 ticks (60 ms)"))
  select(tab, 8, 9)
  expect over(tab) == ("2 1 0 0 0 0 0 0 0", takes("2 ticks (40 ms)"))
  select(tab, 6, 6)
  expect over(tab) == ("0 0 0 0 0 0 0 0 0", within)
}

test "no delay makes up for a lost input, once it's a window old" {
  tab = open_with_window(with_a_loss, 2)
  none_will_do = "No delay keeps these ticks within the window: tick 2 from Cy never reaches Ana."
  expect over(tab) == ("8 8 8 7 7 7 7 7 7", none_will_do)
  select(tab, 9, 10)
  expect over(tab) == ("2 2 2 2 2 2 2 2 2", none_will_do)
  select(tab, 0, 3)
  expect over(tab) == ("1 1 1 0 0 0 0 0 0", takes("3 ticks (60 ms)"))
}

test "an excerpt's advice leaves out what came before it, and has the log's tick numbers" {
  tab = open_with_window(excerpt_log, 2)
  expect over(tab) == ("3 0 0 0 0 0 0 0 0", takes("1 tick (20 ms)"))
  paste_log(tab, excerpt_log.replace("A 2070", "A lost"))
  expect shown(tab, "#advice").ends_with(": tick 101 from Bo never reaches Ana.")
}
