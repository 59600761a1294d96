import test_tabs { wait }
import ../helpers { open_example, paste_log, shown }

with test_tabs

test "playing stops at the end, starts again from the top, and keeps to its speed" {
  tab = open_example()
  tab.click("Play")
  wait(1s)
  expect shown(tab, "#now") == "Tick 11"

  // That's two and a half ticks a second.
  tab.click("0.05×")
  tab.click("Play")
  wait(2200ms)
  tab.click("Pause")
  wait(2s)
  expect shown(tab, "#now") == "Tick 5"
}

test "opening a match stops the one that's playing" {
  tab = open_example()
  tab.click("ticks 1–3")
  tab.click("0.05×")
  tab.click("Play")
  paste_log(tab, "0 Ana Bo - 0\n99 Ana Bo - 0")
  wait(2s)
  expect shown(tab, "#now") == "Tick 0" and tab.is_visible("Play")
}
