import test_tabs { BrowserTab, css }
import ../helpers { open_example }

with test_tabs

// The level of each of the example's twelve ticks.
fn heat_levels(tab: BrowserTab, strip: Int) -> Text {
  levels = List.filled_by(12, tick => {
    stripe = css(".strip:nth-of-type({strip}) rect[x='{tick}'][width='1']")
    if tab.count(stripe) == 0 { "0" } else { tab.attribute(stripe, "class") else "" }
  })

  levels.join(" ").replace("heat-", "")
}

test "each strip is hot on the ticks that its machine replayed" {
  tab = open_example()
  expect heat_levels(tab, 1) == "0 0 4 4 0 4 4 4 4 4 0 0"
  expect heat_levels(tab, 2) == "0 0 0 4 0 0 4 7 4 0 0 0"
}
