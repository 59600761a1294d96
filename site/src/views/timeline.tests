import test_tabs { BrowserTab, css }
import ../helpers { arcs_drawn, excerpt_log, open_example, open_log, point_at_tick, shown, tick_at }

with test_tabs

test "each rewind is an arc back to its tick, colored by its depth" {
  tab = open_example()
  expect arcs_drawn(tab, "#lane-0 .arcs.slight") == ["4 to 2"]
  expect arcs_drawn(tab, "#lane-0 .arcs.felt") == ["10 to 5"]
  expect arcs_drawn(tab, "#lane-0 .arcs.harsh").is_empty()
  expect arcs_drawn(tab, "#lane-1 .arcs.slight") == ["4 to 3", "8 to 7", "9 to 6"]
  expect tab.texts(css(".senders:last-child .depth")) == ["1 tick", "5 ticks"]
}

// `deepest` is the depth of the lane's top line.
fn unconfirmed_drawn(tab: BrowserTab, lane: Int, deepest: F64) -> List<Int> {
  path = tab.attribute(css("#lane-{lane} .unconfirmed"), "d") else ""
  heights = path.split('V').list().filter_map(step => step.cut('H').0.to_float())
  heights.map(height => (deepest * (height / 80.0).pow(2.0)).round().to_int_clamped(0, 9))
}

test "the area behind the arcs is as high as the ticks that are unconfirmed" {
  expect unconfirmed_drawn(open_example(), 1, 5.0) == [0, 1, 1, 1, 1, 1, 1, 2, 3, 1, 0, 0]
}

test "the area drops to nothing once a machine has confirmed the log's last tick" {
  tab = open_log(excerpt_log)
  expect unconfirmed_drawn(tab, 0, 4.0) == [1, 2, 3, 3, 3, 0]
  expect unconfirmed_drawn(tab, 1, 4.0) == [0, 0, 1, 0, 0, 0]
}

test "the buttons zoom, and a drag or a sideways wheel pans as far as the ends" {
  tab = open_example()
  expect shown(tab, "#shown") == "Showing ticks 0–11" and tab.is_disabled("Zoom out")
  tab.click("Zoom in")
  expect tab.is_disabled("Zoom in")

  point_at_tick(tab, "#stage", 11)
  tab.pointer_down()
  point_at_tick(tab, "#stage", 0)
  tab.pointer_up()
  expect shown(tab, "#shown") == "Showing ticks 6–11"
  expect tab.texts(css(".ruler text")) == ["6", "7", "8", "9", "10", "11"]

  tab.scroll_by(css("#stage"), -5000.0, 0.0)
  expect shown(tab, "#shown") == "Showing ticks 0–5"
  tab.click("Show every tick")
  expect shown(tab, "#shown") == "Showing ticks 0–11"
}

test "an excerpt's ticks have their numbers from the log" {
  tab = open_log("rate 10\n500 Bo Ana A 50200")
  expect shown(tab, "#shown") == "Showing ticks 500–502"
  expect tab.texts(css(".ruler text")) == ["500", "501", "502"]
}

test "an arc rises to the line for its depth, and its arrow points at the wrong tick" {
  tab = open_example()
  arc = tab.bounding_box(css("#lane-0 .arcs.felt"))
  lane = tab.bounding_box(css("#lane-0"))

  // The line for five ticks is just below the lane's title, which is 24 pixels high.
  expect (arc.y - lane.y - 24.0).abs() < 1.0
  arrow = tab.attribute(css("#lane-0 .arrowheads.felt"), "d") else ""
  expect tick_at(tab, arrow.cut(' ').0.replace("M", "")) == 5
}

test "each depth label is level with its line" {
  tab = open_example()
  (labels, lines) = (tab.bounding_boxes(css("small.depth")), tab.bounding_boxes(css("line.depth")))
  expect labels.size == 4 and lines.size == 4
  for i, label in labels {
    expect (label.y + label.height / 2.0 - lines[i].y).abs() < 1.0
  }
}

test "an arc's color changes at the depths that the key gives" {
  (depth, color) = each((3, "slight"), (4, "felt"), (7, "felt"), (8, "harsh"))
  expect arcs.severity(depth).name == color
}

test "the playhead covers the inspected tick, on the timeline and on the strips" {
  tab = open_example()
  for parent in ["#stage", "#heat"] {
    (whole, band) = (tab.bounding_box(css(parent)), tab.bounding_box(css("{parent} .playhead")))
    expect (band.x - whole.x - whole.width * 10.0 / 12.0).abs() < 1.0
    expect (band.width - whole.width / 12.0).abs() < 1.0
  }
}
