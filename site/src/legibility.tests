// The page's figures are easy to read, however large they are and whatever is drawn near them.
import test_tabs { BrowserTab, css }
import ./helpers { open_log, open_train, shown }

with test_tabs

test "the train's table has commas in its Replayed column, as well as in its Rewinds" {
  tab = open_train()
  tab.click("Clear")
  expect tab.texts(css("tbody tr"))[0] == "+0 0 ms 2,059 7,185 23"
}
