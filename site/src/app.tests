import test_tabs { becomes_true, css, open_tab }
import ./helpers { open_example, open_log, shown, totals }

with test_tabs

test "the menu opens a generated match, with a strip for each machine" {
  tab = open_tab("/")
  expect tab.texts(css(".names span")) == ["Ana", "Bo"]
  first = totals(tab)
  tab.click("Another match")
  expect totals(tab) != first
  tab.click("Crowded Wi-Fi #2")
  tab.click("Four-player brawl")
  expect tab.texts(css(".names span")) == ["Ana", "Bo", "Cleo", "Dev"]
  expect tab.count(css(".strip")) == 4
}

test "README.md's first log gives what it says" {
  tab = open_log("""
    rate 50
    tick  from  to   buttons  arrival_ms
    0     Bo    Ana  -        0
    1     Bo    Ana  -        40
    2     Bo    Ana  A        100
    3     Bo    Ana  A        100
    """)
  expect totals(tab).starts_with("3 late inputs, 2 guessed wrong, 1 rewind, 3 ticks replayed, ")
  expect shown(tab, "#now, .event")
    == "Tick 5 | Rewinds 3 ticks, to 2. There Bo held A, but it had guessed none. 1 other guess was wrong."
  expect shown(tab, "#outcome")
    .starts_with("Removing every rewind here would take 3 ticks (60 ms) of delay.")
}

test "the keys step, jump, zoom, deselect and show the help" {
  tab = open_example()
  tab.click("ticks 1–3")
  for key in ["shift+right", "right", "right", "left", "shift+left", "escape", "0"] {
    tab.press(key)
  }

  expect shown(tab, "#shown, #scope, #now") == "Showing ticks 0–11 | In the whole match | Tick 8"
  tab.press("=")
  expect tab.is_disabled("Zoom in")
  tab.press("?")
  expect tab.is_visible("Play or pause")
  tab.press("escape")
  tab.press("p")
  expect tab.is_visible("Pause")
}

test "the slider and the log's field keep their own keys" {
  tab = open_example()
  tab.press_in("Added delay", "right")
  expect tab.value("Added delay") == "1"
  tab.click("Paste a log")
  tab.type("Log", "0 p - ?")
  tab.press("left")
  expect tab.value("Log") == "0 p - ?"
  tab.click("Cancel")
  expect shown(tab, "#now") == "Tick 10"
}

test "the arrow keys scroll a machine's history while it has the focus" {
  tab = open_log("0 Ana Bo A 1000")
  before = tab.bounding_box(css(".rows")).x
  tab.press_in("1×", "tab")
  tab.press("left")
  expect shown(tab, "#now") == "Tick 60"
  expect becomes_true(5s, () => tab.bounding_box(css(".rows")).x > before)
}

test "the keys reach the middle of a long, calm match, and select three ticks there" {
  tab = open_log("0 Ana Bo - 0\n9999 Ana Bo - 0")
  for key in [".", ".", "i", "right", "right", "o", ","] { tab.press(key) }

  expect shown(tab, "#scope, #now") == "In ticks 5000–5002 | Tick 2502"
}

test "the keys can select any patch, from either end, whatever was selected before" {
  set_time_limit(120s)
  tab = open_log("0 Ana Bo - 0\n3 Ana Bo - 0")
  var now = 0
  for ends in [["i", "o"], ["o", "i"]] {
    for first in 0..4 {
      for last in first..4 {
        for key in ends {
          tick = if key == "i" { first } else { last }
          for _ in 0..(tick - now).abs() {
            tab.press(if tick < now { "left" } else { "right" })
          }

          now = tick
          tab.press(key)
        }

        scope = if first == last { "In tick {first}" } else { "In ticks {first}–{last}" }
        expect shown(tab, "#scope") == scope
      }
    }
  }
}

test "the page fits a phone" {
  tab = open_tab("/")
  tab.resize(360, 740)
  expect not tab.overflows_horizontally(css("html"))
}

test "random use never makes the page panic" {
  set_time_limit(120s)
  open_example().run_random_steps(60)
}

test "names, buttons and tick numbers of any usual length show whole, even on a phone" {
  set_time_limit(120s)
  (size, first_tick) = each((1, 0), (6, 100_000), (11, 9_999_999_000))
  (name, buttons) = ("n".repeat(size), "b".repeat(3 * size))
  tab = open_log("""
    rate 1000
    {first_tick} {name}1 {name}2 {buttons}1 {first_tick}
    {first_tick + 1} {name}1 {name}2 {buttons}2 {first_tick + 40}
    """)
  for width in [1400, 360] {
    tab.resize(width, 800)
    for part in [
      ".names span", ".senders span", ".row-names span", ".slots span", ".slot s", "html",
    ] {
      expect not tab.overflows_horizontally(css(part))
    }

    // Each slot is still under its tick's number.
    expect tab.bounding_boxes(css(".slot")).map(box => box.x)
      == tab.bounding_boxes(css(".numbers span")).map(box => box.x)
  }
}
