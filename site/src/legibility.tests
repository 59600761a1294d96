// The page's figures are easy to read, however large they are and whatever is drawn near them.
import test_tabs { BrowserTab, css }
import ./helpers { open_log, open_train, shown }

with test_tabs

test "the train's table has commas in its Replayed column, as well as in its Rewinds" {
  tab = open_train()
  tab.click("Clear")
  expect tab.texts(css(".choices tbody tr"))[0] == "+0 0 ms 2,059 7,185 23 848"
}

// Each count here runs into the thousands, and the deepest rewind goes back to tick 0.
fn open_large_counts() -> BrowserTab {
  var text = "rate 1\n"
  for tick in 0..4400 {
    buttons = if tick % 2 == 0 { "A" } else { "-" }
    text.add("{tick} Bo Ana {buttons} 5000000\n{tick} Cy Bo - 5000000\n")
    text.add("{tick} Ana Cy {buttons} {1000 * (tick + 9)}\n")
  }

  tab = open_log(text)
  tab.click("Clear")
  tab.press("0")
  tab
}

test "every count has its commas" {
  tab = open_large_counts()
  for delay in ["0", "8"] {
    tab.type("Added delay", delay)
    for part in [".totals", "tbody", "#outcome", ".depth"] {
      expect longest_number(shown(tab, part)) == 3
    }

    if delay == "0" { expect longest_number(shown(tab, ".event")) == 3 }
  }
}

test "so has the advised delay" {
  tab = open_log("rate 1000\n0 Bo Ana - 1242")
  expect shown(tab, "#advice b") == "1,234 ticks (1,234 ms)"
}

// The most digits that come in a row.
fn longest_number(text: Str) -> Int {
  var longest = 0, digits = 0
  for byte in text.bytes {
    digits = if byte.is_digit() { digits + 1 } else { 0 }
    longest = max(longest, digits)
  }

  longest
}

test "the train's bar for 481 rewinds doesn't cut through its number" {
  tab = open_train()
  tab.click("Clear")
  number = tab.bounding_box(css("td span:not(:has(*))", text: "481"))
  expect not tab.bounding_box(css(".choices tbody tr:nth-child(4) td:nth-child(3) .bar"))
    .overlaps(number)
}

test "the Rewinds figures are under their own heading, and clear of the input lag" {
  tab = open_train()
  tab.click("Clear")
  for width in [1400, 800, 360] {
    tab.resize(width, 800)
    heading = tab.bounding_box(css(".choices th:nth-child(3) span:not(:has(*))", text: "Rewinds"))
    lags = tab.bounding_boxes(css(".lag span:first-child"))
    figures = tab.bounding_boxes(css(".rewinds span:first-child"))
    expect figures.size == 9
    for row, figure in figures {
      expect figure.x >= heading.x
        and (figure.x + figure.width - heading.x - heading.width).abs() < 1.0
      expect figure.x - lags[row].x - lags[row].width >= 16.0
    }
  }
}

test "the train's deepest arcs don't run over the depth labels" {
  tab = open_train()
  for arcs in tab.bounding_boxes(css(".arcs.harsh")) {
    expect not tab.bounding_boxes(css(".depth:not(line)")).any(label => label.overlaps(arcs))
  }
}

// Arcs may be anywhere on the stage as it's panned, so the labels have to keep clear of all of it.
test "nothing can be drawn over a figure or a depth label, and none is cut off, even on a phone" {
  set_time_limit(120s)
  tab = if each(true, false) { open_train() } else { open_large_counts() }
  for width in [1400, 360] {
    tab.resize(width, 800)
    figures = tab.bounding_boxes(css("td:has(.bar) span:not(:has(*), :empty), .depth:not(line)"))
    expect figures.size == 2 * 9 + 2 * 3
    for drawing in tab.bounding_boxes(css(".bar, #stage")) {
      expect not figures.any(figure => figure.overlaps(drawing))
    }

    for part in [".depth:not(line)", ".gutter", "td", ".figures", "html"] {
      expect not tab.overflows_horizontally(css(part))
    }
  }
}
