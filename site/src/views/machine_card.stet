// One machine at one tick: what just happened to it, and the buttons that it's playing with.
import ../drawing/arcs { severity }
import ../rules/feed { spoken, written }
import ../rules/machine { Machine }
import ../rules/snapshot { Certainty, Slot, Snapshot, recent_slots, snapshot_of }
import ../rules/window { held_up_by }
import ../state/session

const fewest_slots = 30  // That fills a wide screen.
const most_slots = 200

pub view MachineCard(machine: Machine, now: Size) {
  live seen = snapshot_of(machine, now)
  live blamed = held_up_by(machine, session.rollback_window, now)

  <article id="machine-{machine.player}">
    <div class="story">
      <h3>"{name(machine.player)}'s machine"</h3>
      <p class="event">
        if @seen.rewind is some(rewind) {
          <b class={severity(rewind.depth()).name}>
            "Rewinds {rewind.depth().with_noun("tick", "ticks")}, to {number(rewind.to)}. "
          </b>
        }
        {describe_arrivals(@seen)}
      </p>
    </div>
    <History machine={machine} now={now} seen={@seen}/>
    <div class="waiting">
      <p class="held-up hint">
        if not @blamed.is_empty() { "Over the window, held up by {names(@blamed)}." }
      </p>
      <p class="confirmation hint">{describe_confirmation(@seen)}</p>
    </div>
  </article>
}

// The latest ticks, with a row for each other player. It scrolls back to the start of a deep
// rewind.
view History(machine: Machine, now: Size, seen: Snapshot) {
  live depth = seen.rewind?.depth() else 0
  live count = (@depth + 2).clamp(fewest_slots, most_slots)

  <div class="history">
    <div class="row-names hint">
      for remote in machine.remotes { <span>{name(remote.player)}</span> }
    </div>
    <div
      class="scroller"
      role="group"
      aria-label="Latest ticks on {name(machine.player)}'s machine"
      tabindex="0"
      on.keydown.left={event.stop_propagation()}
      on.keydown.right={event.stop_propagation()}
    >
      <div class="rows">
        <div class="slots numbers">
          for tick in max(now + 1 - @count, 0)..=now {
            <span class.replayed={now - @depth <= tick < now}>"{number(tick)}"</span>
          }
        </div>
        for remote in machine.remotes {
          <div class="slots">
            for slot in recent_slots(remote, now, seen.confirmed, @count) {
              <SlotBox slot={slot}/>
            }
          </div>
        }
      </div>
    </div>
  </div>
}

// A tick that's after the log keeps the outline of a guess.
pub table slot_class(certainty: Certainty) -> Literal {
  :confirmed  => "slot-confirmed"
  :arrived    => "slot-arrived"
  :guessed    => "slot-guessed"
  :before_log => "slot-before_log"
  :after_log  => "slot-guessed slot-after_log"
}

view SlotBox(slot: Slot) {
  <span class="slot {slot_class(slot.certainty)}" class.slot-changed={slot.was is not none}>
    if slot.was is some(was) { <s>{spoken(was)}</s> " " }
    if slot.buttons is some(buttons) { <span>{written(buttons)}</span> }
  </span>
}

fn name(player: Size) -> Text { session.recorded.players[player] }

fn names(players: [Size]) -> Text { players.map(player => name(player)).join(", ") }

fn number(tick: Int) -> Int { session.recorded.number(tick) }

fn describe_arrivals(seen: Snapshot) -> Text {
  first = seen.surprises.first() else {
    if seen.late_and_right == 0 { return "No late input arrives." }
    return "No rewind: it guessed {seen.late_and_right.with_noun("late input", "late inputs")} right."
  }

  others = seen.surprises.size - 1
  more = if others > 0 {
    " {others.with_noun("other guess was", "other guesses were")} wrong."
  } else {
    ""
  }

  "There {name(first.player)} held {spoken(first.real)}, but it had guessed {spoken(first.guess)}.{more}"
}

fn describe_confirmation(seen: Snapshot) -> Text {
  if seen.is_finished {
    return "Confirmed up to tick {number(seen.confirmed - 1)}, the log's last."
  }

  done = if seen.confirmed == 0 {
    "No tick is confirmed."
  } else {
    "Confirmed up to tick {number(seen.confirmed - 1)}."
  }

  if seen.waiting_for.is_empty() { return done }
  "{done} Waiting for tick {number(seen.awaited)} from {names(seen.waiting_for)}."
}
