import test_tabs { css }
import ../helpers { cells_drawn, open_example, open_log }

with test_tabs

test "each input's cell is shaded by what became of it" {
  tab = open_example()
  expect tab.texts(css(".senders span")) == ["Bo ›", "Ana ›"]
  expect cells_drawn(tab, "#lane-0 .wrong") == [2, 5, 6]
  expect cells_drawn(tab, "#lane-1 .wrong") == [3, 6, 7]
  expect cells_drawn(tab, "#lane-1 .right") == [1, 2, 4, 5, 8, 9]
  expect cells_drawn(tab, "#lane-1 .punctual") == [0]
}

test "up close, the cells show the real buttons and the wrong guesses" {
  tab = open_example()
  expect tab.texts(css("#lane-0 .real")).join(" ") == "- - → → → A+→ A+→ → → →"
  expect tab.texts(css("#lane-0 .guess")) == ["none", "→", "→"]
}

test "an input that never arrives isn't shown, and long buttons are cut short" {
  tab = open_log("0 Bo Ana A lost\n11 Bo Ana Block+Crouch+Grab 0")
  expect cells_drawn(tab, "#lane-0 .lost").size == 11
  labels = tab.texts(css("#lane-0 .real"))
  expect labels[0] == "?" and labels[11].starts_with("Block") and labels[11].ends_with("…")
}
