// Delay for one player alone, with figures that were worked out by hand.
import test_tabs { BrowserTab, css }
import ./helpers {
  arcs_drawn, column, delay_for, go_to_tick, links, open_with_window, paste_log, select, shown,
  totals, two_stalls, two_stalls_log, with_a_loss,
}

with test_tabs

// A tick lasts 20 ms, and the timeline runs to tick 6.
const duel_log = """
  rate 50
  0 Bo Ana - 0
  1 Bo Ana A 100
  2 Bo Ana A 120
  3 Bo Ana B 120
  0 Ana Bo - 0
  1 Ana Bo - 40
  2 Ana Bo X 80
  3 Ana Bo X 100
  """

fn open_delayed(text: Str, whom: Str, ticks: Int) -> BrowserTab {
  tab = open_with_window(text, 2)
  tab.type("Added delay", "{ticks}")
  delay_for(tab, whom)
  tab
}

// What the inspector says on each tick up to `last`, of the machines that have such a line.
fn inspected(tab: BrowserTab, selector: Str, last: Int) -> List<Text> {
  var found = List<Text>()
  for tick in 0..=last {
    go_to_tick(tab, tick)
    for line in tab.texts(css(selector)) {
      if line.starts_with("Rewinds") or line.starts_with("Over") {
        found.push("{tick}: {line.cut('.').0}")
      }
    }
  }

  found
}

test "each row of the delay table is for the player who's chosen, and so is the advice" {
  tab = open_with_window(duel_log, 2)
  expect shown(tab, ".delay option") == "Everyone | Ana | Bo" and tab.value("Delay for") == ""
  expect column(tab, :rewinds) == "3 3 2 1 0 0 0 0 0"
  expect column(tab, :replayed) == "9 6 3 1 0 0 0 0 0"
  expect shown(tab, "#outcome")
    == "Removing every rewind here would take 4 ticks (80 ms) of delay. Pick a row to see the arcs shrink."
  expect shown(tab, "#delay-assumed") == ""

  delay_for(tab, "Bo")
  expect column(tab, :rewinds) == "3 3 3 2 1 1 1 1 1"
  expect column(tab, :replayed) == "9 7 5 3 2 2 2 2 2"
  expect column(tab, :deepest) == "4 3 2 2 2 2 2 2 2"
  expect column(tab, :over) == "3 2 0 0 0 0 0 0 0"
  expect shown(tab, "#advice")
    == "Staying within the window here takes 2 ticks (40 ms) of delay for Bo."
  expect shown(tab, "#outcome") == "Pick a row to see the arcs shrink."
  expect shown(tab, "#delay-assumed")
    == "Each input keeps its tick, and only Bo's arrive that many ticks sooner, on every machine."
  expect totals(tab).ends_with("3 ticks over the window")
}

test "trying a delay for one player changes what the others hear from them, and nothing else" {
  tab = open_delayed(duel_log, "Bo", 2)
  expect totals(tab)
    == "6 late inputs, 3 guessed wrong, 3 rewinds, 5 ticks replayed, 0 overruns, 0 ticks over the window, with 2 ticks of added delay for Bo"
  expect arcs_drawn(tab, "#lane-0 .arcs.slight", length: 7) == ["3 to 1", "4 to 3"]
  expect arcs_drawn(tab, "#lane-0 .recorded", length: 7) == ["5 to 1", "6 to 3"]
  expect arcs_drawn(tab, "#lane-1 .arcs.slight", length: 7) == ["4 to 2"]
  expect arcs_drawn(tab, "#lane-1 .recorded", length: 7) == ["4 to 2"]
  expect links(tab) == ["Ana to Bo 1 2 2 0 0", "Bo to Ana 1 2 2 0 0"]
  expect shown(tab, "#links-scope")
    .starts_with("In the whole match, with 2 ticks of added delay for Bo. ")
  expect shown(tab, "#outcome")
    == "Bo's presses would show 40 ms later. In return, rewinds go from 3 to 3, and replayed ticks from 9 to 5."
}

test "choosing another player, or everyone, keeps the added ticks" {
  tab = open_delayed(duel_log, "Bo", 2)
  delay_for(tab, "Ana")
  expect tab.value("Added delay") == "2"
  expect totals(tab)
    == "3 late inputs, 2 guessed wrong, 2 rewinds, 7 ticks replayed, 1 overrun, 3 ticks over the window, with 2 ticks of added delay for Ana"
  expect shown(tab, ".overrun") == "Ana, ticks 3–5"
  expect column(tab, :over) == "3 3 3 3 3 3 3 3 3"
  expect shown(tab, "#advice") == "No delay for Ana alone keeps these ticks within the window."

  delay_for(tab, "Everyone")
  expect totals(tab).ends_with(
    ", 2 rewinds, 3 ticks replayed, 0 overruns, 0 ticks over the window, with 2 ticks of added delay"
  )
  expect shown(tab, "#advice") == "Staying within the window here takes 2 ticks (40 ms) of delay."
  expect shown(tab, "#outcome").starts_with("Every press would show 40 ms later. ")
}

test "a player who isn't delayed still holds the machine up" {
  set_time_limit(120s)
  tab = open_delayed(two_stalls(each(false, true)), "Cy", 3)
  expect shown(tab, ".delay option") == "Everyone | Ana | Bo | Cy"
  expect column(tab, :rewinds) == "2 2 2 1 1 0 0 0 0"
  expect column(tab, :over) == "6 5 4 3 3 3 3 3 3"
  expect shown(tab, "#advice") == "No delay for Cy alone keeps these ticks within the window."
  expect shown(tab, ".overrun") == "Ana, ticks 3–5"
  expect inspected(tab, ".event", 10) == ["7: Rewinds 2 ticks, to 5"]
  expect inspected(tab, ".held-up", 10)
    == [3, 4, 5].map(tick => "{tick}: Over the window, held up by Bo")
  expect links(tab) == ["Bo to Ana 2 5 5 0 3", "Cy to Ana 0 2 2 0 0"]
}

test "choosing a player keeps the selection, and another match goes back to everyone" {
  tab = open_with_window(two_stalls_log, 2)
  select(tab, 7, 9)
  delay_for(tab, "Cy")
  expect shown(tab, "#scope") == "In ticks 7–9"
  expect column(tab, :over) == "3 2 1 0 0 0 0 0 0"
  expect shown(tab, "#advice")
    == "Staying within the window here takes 3 ticks (60 ms) of delay for Cy."
  select(tab, 6, 6)
  expect shown(tab, "#advice") == "These ticks stay within the window."

  tab.click("Try 3 ticks of delay")
  paste_log(tab, duel_log)
  expect tab.value("Delay for") == "" and tab.value("Added delay") == "0"
  expect shown(tab, ".delay option") == "Everyone | Ana | Bo"
  expect column(tab, :rewinds) == "3 3 2 1 0 0 0 0 0"
}

test "delay for a player with no lines changes nothing" {
  tab = open_delayed(two_stalls_log, "Ana", 8)
  expect totals(tab)
    == "11 late inputs, 4 guessed wrong, 2 rewinds, 8 ticks replayed, 2 overruns, 6 ticks over the window, with 8 ticks of added delay for Ana"
  expect tab.texts(css(".choices tbody tr"))
    == List.filled_by(9, ticks => "+{ticks} {20 * ticks} ms 2 8 5 6")
}

test "no delay for one player makes up for a lost input, whether it's theirs or another's" {
  tab = open_with_window(with_a_loss, 2)
  select(tab, 9, 10)
  for name in ["Bo", "Cy"] {
    delay_for(tab, name)
    expect shown(tab, "#advice") == "No delay for {name} alone keeps these ticks within the window."
  }
}

// One rewind, from 6 to 0, corrects both players. With delay, Bo's tick 3 needs its own.
test "one player's delay can add a rewind, even to a patch that had none" {
  tab = open_delayed("rate 50\n0 Cy Ana A 120\n3 Bo Ana A 120", "Bo", 1)
  expect column(tab, :rewinds) == "1 2 2 1 1 1 1 1 1"
  bars = tab.bounding_boxes(css(".rewinds .bar"))
  expect (bars[1].width - 2.0 * bars[0].width).abs() < 1.0
  expect bars[1].width <= tab.bounding_boxes(css(".rewinds"))[1].width

  select(tab, 3, 4)
  expect column(tab, :rewinds) == "0 1 1 0 0 0 0 0 0"
  expect shown(tab, "#outcome")
    == "Bo's presses would show 20 ms later. In return, rewinds go from 0 to 1, and replayed ticks from 0 to 2."
  tab.type("Added delay", "3")
  expect shown(tab, "#outcome").ends_with("only by rewinds that go back before them.")
}

test "the choice keeps its own keys" {
  tab = open_with_window(duel_log, 2)
  go_to_tick(tab, 3)
  for key in ["right", "i", "p"] { tab.press_in("Delay for", key) }

  expect shown(tab, "#scope, #now") == "In the whole match | Tick 3" and tab.is_visible("Play")
}

test "the choice is beside the slider, and all that names a player fits a phone" {
  name = "n".repeat(each(2, 33))
  tab = open_delayed(duel_log.replace("Bo", name), name, 2)
  for width in [1400, 360] {
    tab.resize(width, 800)
    (slider, choice) = (tab.bounding_box("Added delay"), tab.bounding_box("Delay for"))
    expect slider.width >= 140.0 and slider.x + slider.width < choice.x
    for part in ["html", "aside", ".delay", ".totals", "#advice", "#outcome", "#links-scope"] {
      expect not tab.overflows_horizontally(css(part))
    }
  }
}
