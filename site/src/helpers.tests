import test_tabs { BrowserTab, css, open_tab }

// The page with the match in logs/example.stet, whose figures were worked out by hand.
pub fn open_example() -> BrowserTab {
  tab = open_tab("/")
  tab.click(css("#match-menu"))
  tab.click("A tiny example")
  tab
}

pub fn paste_log(tab: BrowserTab, text: Str) {
  tab.click("Paste a log")
  tab.type("Log", "")
  tab.paste("Log", text)
  tab.click("Rebuild the match")
}

// The tick that's drawn at `x`, while the timeline shows all twelve of the example's.
pub fn example_tick_at(tab: BrowserTab, x: Str) -> Int {
  fraction = (x.to_float() else panic("not a number")) / tab.bounding_box(css("#stage")).width
  (fraction * 12.0).floor().to_int_clamped(-99, 99)
}

// Reads arcs back from a path in the example's timeline, each as in "10 to 5".
pub fn arcs_drawn(tab: BrowserTab, selector: Str) -> List<Text> {
  var found = List<Text>()
  path = tab.attribute(css(selector), "d") else ""
  for arc in path.split('M') {
    [start, _, _, end, ..] = arc.words().list() else continue
    found.push("{example_tick_at(tab, start)} to {example_tick_at(tab, end)}")
  }

  found
}

// Moves the pointer to the middle of one of the example's ticks.
pub fn point_at_tick(tab: BrowserTab, selector: Str, tick: Int) {
  tab.point_at(
    css(selector),
    (F64(tick) + 0.5) / 12.0 * tab.bounding_box(css(selector)).width,
    10.0,
  )
}
