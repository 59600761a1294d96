import test_tabs { css, open_tab }
import ./helpers { open_example }

with test_tabs

test "the menu opens a generated match, with a strip for each machine" {
  tab = open_tab("/")
  expect tab.texts(css(".names span")) == ["Ana", "Bo"]
  first = tab.texts(css(".totals li"))
  tab.click("Another match")
  expect tab.texts(css(".totals li")) != first
  tab.click("Crowded Wi-Fi #2")
  tab.click("Four-player brawl")
  expect tab.texts(css(".names span")) == ["Ana", "Bo", "Cleo", "Dev"]
  expect tab.count(css(".strip")) == 4
}

test "the keys step, jump, zoom, deselect and show the help" {
  tab = open_example()
  tab.click("ticks 1–3")
  for key in ["shift+right", "right", "right", "left", "shift+left", "escape", "0"] {
    tab.press(key)
  }

  expect tab.texts(css("#shown, #scope, #now"))
    == ["Showing ticks 0–11", "In the whole match", "Tick 8"]
  tab.press("=")
  expect tab.is_disabled("Zoom in")
  tab.press("?")
  expect tab.is_visible("Play or pause")
  tab.press("escape")
  tab.press("p")
  expect tab.is_visible("Pause")
}

test "the slider and the log's field keep their own keys" {
  tab = open_example()
  tab.press_in("Added delay", "right")
  expect tab.value("Added delay") == "1"
  tab.click("Paste a log")
  tab.type("Log", "0 p - ?")
  tab.press("left")
  expect tab.value("Log") == "0 p - ?"
  tab.click("Cancel")
  expect tab.texts(css("#now")) == ["Tick 10"]
}

test "the page fits a phone" {
  tab = open_tab("/")
  tab.resize(360, 740)
  expect not tab.overflows_horizontally(css("html"))
}

test "random use never makes the page panic" {
  set_time_limit(120s)
  open_example().run_random_steps(60)
}
