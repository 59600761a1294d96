import test_tabs { BrowserTab, css, open_tab }

// The page with the match in logs/example.stet, whose figures were worked out by hand.
pub fn open_example() -> BrowserTab {
  tab = open_tab("/")
  tab.click(css("#match-menu"))
  tab.click("A tiny example")
  tab
}

pub fn paste_log(tab: BrowserTab, text: Str) {
  tab.click("Paste a log")
  tab.type("Log", "")
  tab.paste("Log", text)
  tab.click("Rebuild the match")
}
