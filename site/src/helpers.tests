import test_tabs { BrowserTab, css, open_tab }

pub fn choose_match(tab: BrowserTab, title: Str) {
  tab.click(css("#match-menu"))
  tab.click(title)
}

// The page with the match in logs/example.stet, whose figures were worked out by hand.
pub fn open_example() -> BrowserTab {
  tab = open_tab("/")
  choose_match(tab, "A tiny example")
  tab
}

pub fn open_train() -> BrowserTab {
  tab = open_tab("/")
  choose_match(tab, "Tethered on a train")
  tab
}

pub fn paste_log(tab: BrowserTab, text: Str) {
  tab.click("Paste a log")

  // A draft that was refused or canceled is still in the box, and the paste would be added to it.
  tab.type("Log", "")
  tab.paste("Log", text)
  tab.click("Rebuild the match")
}

pub fn open_log(text: Str) -> BrowserTab {
  tab = open_example()
  paste_log(tab, text)
  tab
}

// Opens a log as `open_log` does, but by dropping it on the dialog as a file.
pub fn open_file(text: Str) -> BrowserTab {
  tab = open_example()
  tab.add_file("long.txt", "text/plain", text.bytes)
  tab.click("Paste a log")
  tab.drop_files(css(".drop-zone"), ["long.txt"])
  tab
}

// A tick lasts 20 ms. Bo's inputs are in hand at ticks 103, 104 and 105, and Ana's at 103.
pub const excerpt_log = """
  rate 50
  100 Bo  Ana A 2050
  101 Bo  Ana A 2070
  102 Bo  Ana B 2090
  102 Ana Bo  X 2050
  """

// A tick lasts 20 ms, and the timeline runs to tick 10. Bo's ticks 1 to 5 are all in hand at
// tick 6. Cy's 0 and 1 are a tick late, 2 to 4 are in hand at tick 5, and 5 is at tick 10.
pub const two_stalls_log = """
  rate 50
  0 Bo Ana - 0
  1 Bo Ana - 120
  2 Bo Ana - 120
  3 Bo Ana - 120
  4 Bo Ana - 120
  5 Bo Ana - 120
  0 Cy Ana - 20
  1 Cy Ana - 40
  2 Cy Ana A 100
  3 Cy Ana A 100
  4 Cy Ana A 100
  5 Cy Ana B 200
  """

// The log as it is, or backwards with a duplicate and a blank row.
pub fn two_stalls(is_noisy: Bool) -> Text {
  if not is_noisy { return two_stalls_log }
  two_stalls_log.lines().reversed().join("\n") + "\n,,,,\n1 Bo Ana - 180"
}

pub const with_a_loss = two_stalls_log.replace("2 Cy Ana A 100", "2 Cy Ana A lost")

pub fn open_with_window(text: Str, window: Int) -> BrowserTab {
  tab = open_log(text)
  set_window(tab, window)
  tab
}

// The field keeps its own keys, so this leaves it.
pub fn set_window(tab: BrowserTab, window: Int) {
  tab.type("Rollback window", "{window}")
  tab.press("tab")
}

pub fn shown(tab: BrowserTab, selector: Str) -> Text { tab.texts(css(selector)).join(" | ") }

pub fn totals(tab: BrowserTab) -> Text { tab.texts(css(".totals li")).join(", ") }

// Each has its median, 99th percentile, worst, never arrived and ticks to blame.
pub fn links(tab: BrowserTab) -> List<Text> { tab.texts(css(".links tbody tr")) }

pub table Column | place: Int {
  rewinds        | 3
  replayed       | 4
  deepest        | 5
  over           | 6
}

// One column of the delay table, from +0 down.
pub fn column(tab: BrowserTab, which: Column) -> Text {
  tab.texts(css(".choices td:nth-child({which.place})")).join(" ")
}

// The choice keeps its own keys, so this leaves it.
pub fn delay_for(tab: BrowserTab, whom: Str) {
  tab.type("Delay for", whom)
  tab.press("tab")
}

// Steps to a tick, by its number in the log.
pub fn go_to_tick(tab: BrowserTab, number: Int) {
  now = shown(tab, "#now").replace("Tick ", "").to_int() else panic("not a tick")
  for _ in 0..(number - now).abs() {
    tab.press(if number < now { "left" } else { "right" })
  }
}

pub fn select(tab: BrowserTab, first: Int, last: Int) {
  go_to_tick(tab, first)
  tab.press("i")
  go_to_tick(tab, last)
  tab.press("o")
}

// The tick that's drawn at `x`, while the timeline shows a whole match of `length` ticks. Here
// and below, that's the example's length unless it's given.
pub fn tick_at(tab: BrowserTab, x: Str, length: Int = 12) -> Int {
  fraction = (x.to_float() else panic("not a number")) / tab.bounding_box(css("#stage")).width
  (fraction * F64(length)).floor().to_int_clamped(-99, 99)
}

pub fn cells_drawn(tab: BrowserTab, selector: Str, length: Int = 12) -> List<Int> {
  path = tab.attribute(css(selector), "d") else ""
  path.split('M').list()[1..].map(stroke => tick_at(tab, stroke.cut(' ').0, length: length))
}

// Reads arcs back from a path in a timeline of `length` ticks, each as in "10 to 5".
pub fn arcs_drawn(tab: BrowserTab, selector: Str, length: Int = 12) -> List<Text> {
  var found = List<Text>()
  path = tab.attribute(css(selector), "d") else ""
  for arc in path.split('M') {
    [start, _, _, end, ..] = arc.words().list() else continue
    found.push("{tick_at(tab, start, length: length)} to {tick_at(tab, end, length: length)}")
  }

  found
}

// Moves the pointer to the middle of one of the example's ticks.
pub fn point_at_tick(tab: BrowserTab, selector: Str, tick: Int) {
  tab.point_at(
    css(selector),
    (F64(tick) + 0.5) / 12.0 * tab.bounding_box(css(selector)).width,
    10.0,
  )
}
