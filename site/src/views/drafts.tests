// Uses the log's dialog at random, and compares it with what the person would expect of it.
import random
import test_tabs { css }
import ../helpers { open_example, shown }

with test_tabs

type Step = paste_a_run | paste_a_mistake | rebuild | cancel | bring_back | drop_a_file

// Every run has the same input, and replays as many ticks as that's late.
fn run(ticks_late: Int) -> Text { "rate 1000\n0 Bo Ana A {ticks_late}\n" }

test "a match is made of just what was pasted for it, and no draft is lost" {
  set_time_limit(120s)
  var rng = random.new(each(0..4))
  tab = open_example()
  tab.add_file("run.txt", "text/plain", run(99).bytes)
  var draft = List<Text>(), rebuilt = List<Text>(), replayed = 12
  for turn in 2..32 {
    if tab.count(css(".log-dialog")) == 0 { tab.click("Paste a log") }
    expect tab.value("Log") == draft.join("")
    step: Step = [
      :paste_a_run,
      :paste_a_run,
      :rebuild,
      :rebuild,
      Step.all[rng.below(Step.all.size)],
      Step.all[rng.below(Step.all.size)],
    ][rng.below(6)]

    match step {
      :paste_a_run | :paste_a_mistake => {
        text: Text = if step == :paste_a_run { run(turn) } else { "oops\n" }
        tab.press_in("Log", "ctrl+end")
        tab.paste("Log", text)
        draft.push(text)
      }
      :rebuild if draft.is_empty() => expect tab.is_disabled("Rebuild the match")
      :rebuild if draft.has("oops\n") => {
        tab.click("Rebuild the match")
        expect tab.value("Log") == draft.join("") and tab.count(css("dialog .alert")) == 1
        tab.type("Log", "")
        draft.clear()
      }
      :rebuild => {
        tab.click("Rebuild the match")
        replayed = draft[0].words().list().last()?.to_int() else panic("it's a run")
        rebuilt = replace(edit draft, [])
      }
      :cancel => tab.click("Cancel")
      :bring_back if rebuilt.is_empty() => expect not tab.is_visible("Bring back the last log")
      :bring_back if draft.is_empty() => {
        tab.click("Bring back the last log")
        draft = copy rebuilt
      }
      :bring_back => expect tab.is_disabled("Bring back the last log")
      :drop_a_file => {
        tab.drop_files(css(".drop-zone"), ["run.txt"])
        replayed = 99
      }
    }

    expect shown(tab, ".totals li:nth-child(4)") == "{replayed} ticks replayed"
  }
}

test "files that come together change neither the match nor the draft, whatever is in them" {
  set_time_limit(120s)
  tab = open_example()
  tab.add_file("run.txt", "text/plain", run(99).bytes)
  tab.add_file("empty.txt", "text/plain", [])
  tab.add_file("capture.bin", "application/octet-stream", [0xff])
  names = ["run.txt", "empty.txt", "capture.bin"]
  before = shown(tab, ".match-title, .totals")
  for first in names {
    for second in names {
      for more in 0..3 {
        draft = "{first} {second} {more}"
        tab.click("Paste a log")
        tab.type("Log", draft)
        tab.drop_files(css(".drop-zone"), [first, second] + names[..more])
        expect shown(tab, ".match-title, .totals") == before and tab.value("Log") == draft
        expect shown(tab, "dialog .alert").starts_with("Open one file at a time.")
        tab.click("Cancel")
      }
    }
  }
}
