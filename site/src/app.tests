import test_tabs { css, open_tab }

with test_tabs

test "the menu opens a generated match, with a strip for each machine" {
  tab = open_tab("/")
  expect tab.texts(css(".names span")) == ["Ana", "Bo"]
  first = tab.texts(css(".totals li"))
  tab.click("Another match")
  expect tab.texts(css(".totals li")) != first
  tab.click("Crowded Wi-Fi #2")
  tab.click("Four-player brawl")
  expect tab.texts(css(".names span")) == ["Ana", "Bo", "Cleo", "Dev"]
  expect tab.count(css(".strip")) == 4
}
