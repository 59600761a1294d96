import test_tabs { BrowserTab, css, wait }
import ../helpers { open_example, paste_log }

with test_tabs

fn tick_shown(tab: BrowserTab) -> Text { tab.texts(css("#now"))[0] }

test "playing stops at the end, starts again from the top, and keeps to its speed" {
  tab = open_example()
  tab.click("Play")
  wait(1s)
  expect tick_shown(tab) == "Tick 11"

  // That's two and a half ticks a second.
  tab.click("0.05×")
  tab.click("Play")
  wait(2200ms)
  tab.click("Pause")
  wait(2s)
  expect tick_shown(tab) == "Tick 5"
}

test "opening a match stops the one that's playing" {
  tab = open_example()
  tab.click("ticks 1–3")
  tab.click("0.05×")
  tab.click("Play")
  paste_log(tab, "0 Ana Bo - 0\n99 Ana Bo - 0")
  wait(2s)
  expect tick_shown(tab) == "Tick 0" and tab.is_visible("Play")
}
