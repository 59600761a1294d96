import test_tabs { BrowserTab, css, open_tab }
import ../helpers { open_example, open_log, paste_log, point_at_tick }

with test_tabs

// The level of each of the example's twelve ticks.
fn heat_levels(tab: BrowserTab, strip: Int) -> Text {
  levels = List.filled_by(12, tick => {
    stripe = css(".strip:nth-of-type({strip}) rect[x='{tick}'][width='1']")
    if tab.count(stripe) == 0 { "0" } else { tab.attribute(stripe, "class") else "" }
  })

  levels.join(" ").replace("heat-", "")
}

test "each strip is hot on the ticks that its machine replayed" {
  tab = open_example()
  expect heat_levels(tab, 1) == "0 0 4 4 0 4 4 4 4 4 0 0"
  expect heat_levels(tab, 2) == "0 0 0 4 0 0 4 7 4 0 0 0"
}

// The first and last of the example's ticks that the selection's box covers.
fn selected(tab: BrowserTab) -> (Int, Int) {
  (strips, box) = (tab.bounding_box(css("#heat")), tab.bounding_box(css("#heat .patch")))
  edges = [box.x, box.x + box.width].map(
    x => ((x - strips.x) / strips.width * 12.0).round().to_int_clamped(-9, 99)
  )
  (edges[0], edges[1] - 1)
}

test "a drag selects in either direction, and stops at the match's end" {
  tab = open_example()
  point_at_tick(tab, "#heat", 7)
  tab.pointer_down()
  tab.point_at(css("#heat"), tab.bounding_box(css("#heat")).width + 15.0, 10.0)
  expect selected(tab) == (7, 11)
  point_at_tick(tab, "#heat", 2)
  tab.pointer_up()
  point_at_tick(tab, "#heat", 9)
  expect selected(tab) == (2, 7)
}

test "a click selects the ticks around it, and an interrupted drag leaves them selected" {
  tab = open_example()
  point_at_tick(tab, "#heat", 9)
  tab.pointer_down()
  tab.pointer_up()
  expect selected(tab) == (8, 10)
  tab.finger_down(css("#heat"), 5.0, 10.0)
  tab.finger_move(css("#heat"), 150.0, 10.0)
  expect selected(tab) == (0, 1)
  tab.cancel_touch()
  expect selected(tab) == (8, 10)
}

test "Escape gives up a drag, and keeps the selection from before it" {
  tab = open_example()
  tab.click("ticks 5–7")
  point_at_tick(tab, "#heat", 0)
  tab.pointer_down()
  point_at_tick(tab, "#heat", 2)
  tab.press("escape")
  point_at_tick(tab, "#heat", 3)
  tab.pointer_up()
  expect selected(tab) == (5, 7)
}

test "the roughest patches are offered in order" {
  tab = open_example()
  expect tab.count(css(".patch")) == 0
  expect tab.texts(css(".rough")) == ["ticks 5–7", "ticks 1–3"]
  tab.click("ticks 1–3")
  expect selected(tab) == (1, 3)
  paste_log(tab, "0 Ana Bo A 0")
  expect tab.has_text(css(".patches"), "No machine ever had to rewind.")
}

test "a long match opens at its roughest patch" {
  tab = open_tab("/")
  expect tab.texts(css(".rough[aria-pressed=true]")) == [tab.texts(css(".rough"))[0]]
  expect tab.texts(css(".axis span")) == ["0:00", "0:10", "0:20", "0:30", "0:40", "0:50", "1:00"]
  expect tab.is_enabled("Zoom out")
}

test "the time axis follows the log's rate" {
  tab = open_log("rate 30\n0 Bo Ana - 0\n209 Bo Ana - 0")
  expect tab.texts(css(".axis span")) == ["0:00", "0:01", "0:02", "0:03", "0:04", "0:05", "0:06"]

  // These 400 ticks start half a second before a minute is up.
  paste_log(tab, "rate 100\n5950 Bo Ana - 0\n6349 Bo Ana - 0")
  expect tab.texts(css(".axis span")) == ["1:00", "1:01", "1:02", "1:03"]
  strips = tab.bounding_box(css("#heat"))
  for i, mark in tab.bounding_boxes(css(".axis span")) {
    expected = strips.x + strips.width * F64(50 + 100 * i) / 400.0
    expect (mark.x + mark.width / 2.0 - expected).abs() < 1.0
  }
}

test "the time axis goes by steps that are round on a clock" {
  tab = open_example()
  for (seconds, marks) in [
    (14, "0:00 0:02 0:04 0:06 0:08 0:10 0:12"),
    (15, "0:00 0:05 0:10"),
    (100, "0:00 0:15 0:30 0:45 1:00 1:15 1:30"),
    (130, "0:00 0:30 1:00 1:30 2:00"),
    (300, "0:00 1:00 2:00 3:00 4:00"),
    (600, "0:00 2:00 4:00 6:00 8:00"),
    (1800, "0:00 5:00 10:00 15:00 20:00 25:00"),
  ] {
    paste_log(tab, "rate 1\n0 Bo Ana - 0\n{seconds - 1} Bo Ana - 0")
    expect tab.texts(css(".axis span")).join(" ") == marks
  }
}
