// The rollback window on the page, with figures that were worked out by hand.
import test_tabs { BrowserTab, css }
import ./helpers {
  go_to_tick, open_example, open_log, open_with_window, paste_log, set_window, shown, totals,
  two_stalls_log,
}

with test_tabs

// The log as it is, or backwards with a duplicate and a blank row.
fn two_stalls(is_noisy: Bool) -> Text {
  if not is_noisy { return two_stalls_log }
  two_stalls_log.lines().reversed().join("\n") + "\n,,,,\n1 Bo Ana - 180"
}

// Whom the inspector blames on each tick up to 10, or a dash.
fn blamed(tab: BrowserTab) -> Text {
  var found = List<Text>()
  for tick in 0..=10 {
    go_to_tick(tab, tick)
    found.push(shown(tab, ".held-up").strip_prefix("Over the window, held up by ") else "-")
  }

  found.join(" ")
}

test "the inspector names every player who keeps a machine over the window" {
  tab = open_with_window(two_stalls(each(false, true)), 2)
  expect blamed(tab) == "- - - Bo. Bo, Cy. Bo. - Cy. Cy. Cy. -"
  go_to_tick(tab, 4)
  expect shown(tab, ".held-up, .confirmation")
    == "Over the window, held up by Bo, Cy. | Confirmed up to tick 0. Waiting for tick 1 from Bo."

  tab.click("Try 1 tick of delay")
  expect blamed(tab) == "- - - Bo. Bo. - - Cy. Cy. - -"
}

test "the window starts at 8, and stays when another match opens" {
  tab = open_example()
  expect tab.value("Rollback window") == "8"
  set_window(tab, 2)
  tab.click("Try 1 tick of delay")
  paste_log(tab, two_stalls_log)
  expect tab.value("Rollback window") == "2"
  expect blamed(tab) == "- - - Bo. Bo, Cy. Bo. - Cy. Cy. Cy. -"
}

test "the window takes only a whole number from 1 to 60" {
  tab = open_with_window("rate 1000\n0 Bo Ana A 61", 60)
  for refused in ["61", "0", "-1", "2.5", ""] {
    tab.type("Rollback window", refused)
    tab.press("tab")
    expect tab.value("Rollback window") == "60"
  }

  // On its way to 61, this one passes through a window that's allowed.
  tab.type("Rollback window", "")
  for key in ["6", "1", "tab"] { tab.press(key) }

  expect tab.value("Rollback window") == "60"
  go_to_tick(tab, 59)
  expect shown(tab, ".held-up") == ""
  go_to_tick(tab, 60)
  expect shown(tab, ".held-up") == "Over the window, held up by Bo."
}

test "the totals count overruns and their ticks, and the window changes none of the others" {
  tab = open_log(two_stalls(each(false, true)))
  for (window, over) in [
    (8, "0 overruns, 0 ticks"), (5, "0 overruns, 0 ticks"), (4, "2 overruns, 2 ticks"),
    (2, "2 overruns, 6 ticks"), (1, "1 overrun, 8 ticks"),
  ] {
    set_window(tab, window)
    expect totals(tab)
      == "11 late inputs, 4 guessed wrong, 2 rewinds, 8 ticks replayed, {over} over the window"
  }

  set_window(tab, 2)
  tab.click("Try 1 tick of delay")
  expect totals(tab).ends_with(", 2 overruns, 4 ticks over the window, with 1 tick of added delay")
}
