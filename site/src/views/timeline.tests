import test_tabs { BrowserTab, css }
import ../helpers { arcs_drawn, open_example, paste_log, point_at_tick }

with test_tabs

fn showing(tab: BrowserTab) -> Text { tab.texts(css("#shown"))[0] }

test "each rewind is an arc back to its tick, colored by its depth" {
  tab = open_example()
  expect arcs_drawn(tab, "#lane-0 .arcs.slight") == ["4 to 2"]
  expect arcs_drawn(tab, "#lane-0 .arcs.felt") == ["10 to 5"]
  expect arcs_drawn(tab, "#lane-0 .arcs.harsh").is_empty()
  expect arcs_drawn(tab, "#lane-1 .arcs.slight") == ["4 to 3", "8 to 7", "9 to 6"]
  expect tab.texts(css("#lane-1 text.depth")) == ["1 tick", "5 ticks"]
}

test "the area behind the arcs is as high as the ticks that are unconfirmed" {
  tab = open_example()
  path = tab.attribute(css("#lane-1 .unconfirmed"), "d") else ""
  heights = path.split('V').list().filter_map(step => step.cut('H').0.to_float())
  ticks = heights.map(height => (5.0 * (height / 80.0).pow(2.0)).round().to_int_clamped(0, 9))
  expect ticks == [0, 1, 1, 1, 1, 1, 1, 2, 3, 1, 1, 2]
}

test "the buttons zoom, and a drag or a sideways wheel pans as far as the ends" {
  tab = open_example()
  expect showing(tab) == "Showing ticks 0–11" and tab.is_disabled("Zoom out")
  tab.click("Zoom in")
  expect tab.is_disabled("Zoom in")

  point_at_tick(tab, "#stage", 11)
  tab.pointer_down()
  point_at_tick(tab, "#stage", 0)
  tab.pointer_up()
  expect showing(tab) == "Showing ticks 6–11"
  expect tab.texts(css(".ruler text")) == ["6", "7", "8", "9", "10", "11"]

  tab.scroll_by(css("#stage"), -5000.0, 0.0)
  expect showing(tab) == "Showing ticks 0–5"
  tab.click("Show every tick")
  expect showing(tab) == "Showing ticks 0–11"
}

test "an excerpt's ticks have their numbers from the log" {
  tab = open_example()
  paste_log(tab, "rate 10\n500 Bo Ana A 50200")
  expect showing(tab) == "Showing ticks 500–502"
  expect tab.texts(css(".ruler text")) == ["500", "501", "502"]
}
