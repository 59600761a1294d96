// The rollback window on the page, with figures that were worked out by hand.
import test_tabs { BrowserTab, css }
import ./helpers {
  column, excerpt_log, go_to_tick, links, open_example, open_file, open_log, open_with_window,
  paste_log, set_window, shown, totals, two_stalls, two_stalls_log, with_a_loss,
}

with test_tabs

// Whom the inspector blames on each tick up to 10, or a dash.
fn blamed(tab: BrowserTab) -> Text {
  var found = List<Text>()
  for tick in 0..=10 {
    go_to_tick(tab, tick)
    found.push(shown(tab, ".held-up").strip_prefix("Over the window, held up by ") else "-")
  }

  found.join(" ")
}

test "the inspector names every player who keeps a machine over the window" {
  tab = open_with_window(two_stalls(each(false, true)), 2)
  expect blamed(tab) == "- - - Bo. Bo, Cy. Bo. - Cy. Cy. Cy. -"
  go_to_tick(tab, 4)
  expect shown(tab, ".held-up, .confirmation")
    == "Over the window, held up by Bo, Cy. | Confirmed up to tick 0. Waiting for tick 1 from Bo."

  tab.click("Try 1 tick of delay")
  expect blamed(tab) == "- - - Bo. Bo. - - Cy. Cy. - -"
}

test "the window starts at 8, and stays when another match opens" {
  tab = open_example()
  expect tab.value("Rollback window") == "8"
  set_window(tab, 2)
  tab.click("Try 1 tick of delay")
  paste_log(tab, two_stalls_log)
  expect tab.value("Rollback window") == "2"
  expect blamed(tab) == "- - - Bo. Bo, Cy. Bo. - Cy. Cy. Cy. -"
}

test "the window takes only a whole number from 1 to 60" {
  tab = open_with_window("rate 1000\n0 Bo Ana A 61", 60)
  for refused in ["61", "0", "-1", "2.5", ""] {
    tab.type("Rollback window", refused)
    tab.press("tab")
    expect tab.value("Rollback window") == "60"
  }

  // On its way to 61, this one passes through a window that's allowed.
  tab.type("Rollback window", "")
  for key in ["6", "1", "tab"] { tab.press(key) }

  expect tab.value("Rollback window") == "60"
  go_to_tick(tab, 59)
  expect shown(tab, ".held-up") == ""
  go_to_tick(tab, 60)
  expect shown(tab, ".held-up") == "Over the window, held up by Bo."
}

test "the totals count overruns and their ticks, and the window changes none of the others" {
  tab = open_log(two_stalls(each(false, true)))
  for (window, over) in [
    (8, "0 overruns, 0 ticks"), (5, "0 overruns, 0 ticks"), (4, "2 overruns, 2 ticks"),
    (2, "2 overruns, 6 ticks"), (1, "1 overrun, 8 ticks"),
  ] {
    set_window(tab, window)
    expect totals(tab)
      == "11 late inputs, 4 guessed wrong, 2 rewinds, 8 ticks replayed, {over} over the window"
  }

  set_window(tab, 2)
  tab.click("Try 1 tick of delay")
  expect totals(tab).ends_with(", 2 overruns, 4 ticks over the window, with 1 tick of added delay")
}

test "the overruns are listed longest first, and follow the window and the delay" {
  tab = open_log(two_stalls(each(false, true)))
  expect tab.count(css(".overrun")) == 0 and tab.is_visible("No machine goes over it.")
  for (window, listed) in [
    (4, "Ana, tick 5 | Ana, tick 9"),
    (1, "Ana, ticks 2–9"),
    (2, "Ana, ticks 3–5 | Ana, ticks 7–9"),
  ] {
    set_window(tab, window)
    expect shown(tab, ".overrun") == listed
  }

  tab.click("Try 1 tick of delay")
  expect shown(tab, ".overrun") == "Ana, ticks 3–4 | Ana, ticks 7–8"
}

test "five are listed, with ties to the earlier and then by the machine's name" {
  var text = "rate 1000\n"
  for to in ["Cy", "Bo", "Ana"] {
    for from in ["Ana", "Bo", "Cy"].filter(name => name != to) {
      for tick in 0..40 {
        late = match (to, tick) {
          ("Ana", 0) => 2
          ("Cy", 5) | (_, 10) => 3
          ("Bo", 20) => 3
          ("Cy", 30) => 4
          else => 0
        }

        text.add("{tick} {from} {to} - {tick + late}\n")
      }
    }
  }

  expect open_with_window(text, 1).texts(css(".overrun")) == [
    "Cy, ticks 31–33", "Cy, ticks 6–7", "Ana, ticks 11–12", "Bo, ticks 11–12", "Cy, ticks 11–12",
  ]
}

test "picking an overrun selects it and the window before it, and inspects its first tick" {
  tab = open_with_window(two_stalls_log, 2)
  go_to_tick(tab, 0)
  tab.click("Zoom in")
  tab.click("Ana, ticks 7–9")
  expect shown(tab, "#shown, #scope, #now") == "Showing ticks 0–10 | In ticks 5–9 | Tick 7"
  expect shown(tab, ".overrun[aria-pressed=true]") == "Ana, ticks 7–9"
}

test "an input that never arrives keeps an overrun going to the timeline's end" {
  tab = open_with_window(with_a_loss, 2)
  expect shown(tab, ".overrun") == "Ana, ticks 3–10"
}

test "no machine is over for what came before an excerpt, or for what would come after" {
  tab = open_with_window(excerpt_log, 2)
  expect shown(tab, ".overrun") == "Ana, ticks 102–104"
  tab.click("Ana, ticks 102–104")
  expect shown(tab, "#scope, #now") == "In ticks 100–104 | Tick 102"
  expect tab.texts(css(".held-up")) == ["Over the window, held up by Bo.", ""]
}

// The ticks that a path's boxes cover, as in "3–5", while the whole match is shown.
fn marked(tab: BrowserTab, parent: Str, selector: Str, length: Int) -> Text {
  tick_width = tab.bounding_box(css(parent)).width / F64(length)
  path = tab.attribute(css("{parent} {selector}"), "d") else ""
  path.split('M')
    .list()[1..]
    .map(box => {
      numbers =
        box.replace("H", " ").replace("V", " ").words().list().filter_map(it => it.to_float())
      ticks = numbers.map(x => (x / tick_width).round().to_int_clamped(-99, 99))
      "{ticks[0]}–{ticks[2] - 1}"
    })
    .join(" ")
}

test "each overrun is marked on its machine's strip and lane, and both have a key" {
  tab = open_with_window(two_stalls_log, 2)
  for (delay, expected) in [("0", "3–5 7–9"), ("1", "3–4 7–8"), ("3", "")] {
    tab.type("Added delay", delay)
    expect marked(tab, "#heat", ".over", 11) == expected
    for part in [".edge", ".tint"] { expect marked(tab, "#stage", part, 11) == expected }
  }

  expect tab.count(css(".key, .legend li", text: "Over the window")) == 2
  paste_log(tab, excerpt_log)
  expect marked(tab, "#heat", ".strip:nth-of-type(1) .over", 6) == "2–4"
  expect marked(tab, "#heat", ".strip:nth-of-type(2) .over", 6) == ""
  expect marked(tab, "#stage", "#lane-0 .edge", 6) == "2–4"
  expect marked(tab, "#stage", "#lane-1 .edge", 6) == ""
}

test "the last tick of thirty minutes has a mark that can be seen, even on a phone" {
  set_time_limit(120s)
  var text = ""
  for tick in 0..108_000 {
    text.add("{tick} Bo Ana - {if tick == 107_991 { "lost" } else { "0" }}\n")
  }

  tab = open_file(text)
  expect shown(tab, ".overrun") == "Ana, tick 107999"
  for width in [1400, 360] {
    tab.resize(width, 800)
    for (parent, selector) in [("#heat", ".over"), ("#stage", ".edge")] {
      (whole, mark) = (tab.bounding_box(css(parent)), tab.bounding_box(css("{parent} {selector}")))
      expect mark.width > 3.5 and mark.height >= 5.0
      expect (mark.x + mark.width - whole.x - whole.width).abs() < 0.5
    }
  }
}

test "the one outage in ten quiet minutes is found, with its cause and its cure" {
  set_time_limit(120s)
  var text = "rate 50\n"
  for tick in 0..30_000 {
    usual = 20 * tick + 50
    text.add("{tick} Ana Bo - {usual}\n")
    text.add("{tick} Bo Ana - {if 20_000 <= tick <= 20_039 { 400_850 } else { usual }}\n")
  }

  tab = open_file(text)
  expect totals(tab).ends_with("0 rewinds, 0 ticks replayed, 1 overrun, 35 ticks over the window")
  expect shown(tab, "#scope, #advice")
    == "In the whole match | Staying within the window here takes 35 ticks (700 ms) of delay."
  expect column(tab, :over) == "35 34 33 32 31 30 29 28 27"
  expect links(tab) == ["Bo to Ana 3 3 43 0 35", "Ana to Bo 3 3 3 0 0"]
  expect tab.texts(css(".axis span")) == ["0:00", "2:00", "4:00", "6:00", "8:00", "10:00"]

  strip = tab.bounding_box(css(".strip:nth-of-type(1)"))
  mark = tab.bounding_box(css(".strip:nth-of-type(1) .over"))
  expect mark.width > 3.5 and mark.height > 10.0
  expect (mark.x + mark.width / 2.0 - strip.x - strip.width * 20_025.0 / 30_003.0).abs() < 1.0

  tab.click("Ana, ticks 20008–20042")
  expect shown(tab, "#shown, #scope, #now")
    == "Showing ticks 19996–20046 | In ticks 20000–20042 | Tick 20008"
}
