import test_tabs { css }
import ../helpers {
  excerpt_log, links, open_train, open_with_window, paste_log, select, shown, two_stalls,
  two_stalls_log, with_a_loss,
}

with test_tabs

test "the most blamed link comes first, and the figures follow the added delay" {
  tab = open_with_window(two_stalls(each(false, true)), 2)
  expect links(tab) == ["Cy to Ana 1 5 5 0 4", "Bo to Ana 2 5 5 0 3"]
  tab.click("Try 1 tick of delay")
  expect links(tab) == ["Bo to Ana 1 4 4 0 2", "Cy to Ana 0 4 4 0 2"]
  expect shown(tab, "#links-scope").starts_with("In the whole match, with 1 tick of added delay. ")
}

test "the figures are for the selected ticks, with dashes if those have no inputs" {
  tab = open_with_window(two_stalls_log, 2)
  tab.click("Ana, ticks 7–9")
  expect links(tab) == ["Cy to Ana 5 5 5 0 3", "Bo to Ana 1 1 1 0 1"]
  select(tab, 8, 9)
  expect links(tab) == ["Cy to Ana – – – 0 2", "Bo to Ana – – – 0 0"]
  expect shown(tab, "#links-scope").starts_with("In ticks 8–9. ")
}

test "lateness leaves out an input that never arrives, or is before the log" {
  tab = open_with_window(with_a_loss, 2)
  expect links(tab) == ["Cy to Ana 1 5 5 1 7", "Bo to Ana 2 5 5 0 3"]
  paste_log(tab, excerpt_log)
  expect links(tab) == ["Bo to Ana 3 3 3 0 3", "Ana to Bo 1 1 1 0 0"]
}

test "eight players have all of their 56 links, even those with no lines, and fit a phone" {
  lines = List.filled_by(8, i => "0 Player{i} Player{(i + 1) % 8} - 0")
  tab = open_with_window(lines.join("\n"), 2)
  expect links(tab).size == 56
  expect links(tab)[..2] == ["Player0 to Player1 0 0 0 0 0", "Player0 to Player2 – – – 1 0"]
  tab.resize(360, 740)
  for part in [".links", "html"] { expect not tab.overflows_horizontally(css(part)) }
}

test "the links can be scrolled to beside the timeline, on a short screen" {
  tab = open_train()
  tab.resize(1280, 600)
  expect tab.bounding_box(css("aside")).height <= 600.0
  tab.scroll_by(css("#scope"), 0.0, 5000.0)
  (aside, table) = (tab.bounding_box(css("aside")), tab.bounding_box(css(".links")))
  expect aside.y <= table.y and table.y + table.height <= aside.y + aside.height
  for part in ["aside", ".figures"] { expect not tab.overflows_horizontally(css(part)) }
}
