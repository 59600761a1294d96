// The whole match, as a heat strip for each machine.
import page
import ../rules/heat { stripes, top_level }
import ../rules/machine { Machine }
import ../rules/stops { earliest_stop }
import ../drawing/frame { Frame, clock_step }
import ../drawing/marks { mark_path }
import ../drawing/viewport { Viewport }
import ../state/camera
import ../state/playhead
import ../state/selection
import ../state/session
import ./band { Band }
import ./masthead { Totals }

const stripe_count = 200

// How many pixels a click may wander before it's a drag.
const click_slack = 4.0

live whole = Viewport.whole(session.recorded.length)

pub view Overview() {
  live game = session.recorded
  live stop = earliest_stop(@game)

  <section class="panel" aria-label="Whole match">
    <header>
      <h2>"Whole match"</h2>
      <Totals/>
      <HeatKey/>
    </header>
    if session.recorded.first_tick > 0 {
      <p id="assumed" class="hint">
        "This log is an excerpt, so the page assumes that before a player's first line to each "
        "machine, their inputs arrived in time and they already held that line's buttons."
      </p>
    }
    if @stop is some(stop) {
      <p id="stopped" class="hint">
        "{@game.players[stop.from]}'s lines to {@game.players[stop.to]} stop at tick {@game.number(stop.tick)}. "
        "The page assumes that the capture stopped there, and waits for nothing after a link's last line."
      </p>
    }
    <div class="strips">
      <div class="names">
        for machine in session.recorded.machines key machine.player {
          <span>{session.recorded.players[machine.player]}</span>
        }
      </div>
      <Strips/>
      <TimeAxis/>
    </div>
    <PatchButtons/>
    <OverrunButtons/>
  </section>
}

view Strips() {
  var pressed_x: F64? = none  // It's none once the pointer has left the spot.
  var pixels = 800.0

  task measure {
    await page.watch_rect("#heat", box => if box is some(found) { @pixels = max(found.width, 1.0) })
  }

  fn move(event: PointerEvent) {
    if @pressed_x is some(x) and (event.x - x).abs() < click_slack { return }
    @pressed_x = none
    selection.drag_to(@whole.tick_at(event.x / event.width))
  }

  <div
    id="heat"
    on.pointerdown={
      if event.button != 0 { return }
      @pressed_x = event.x
      selection.begin_drag(@whole.tick_at(event.x / event.width))
    }
    on.pointermove={move(event)}
    on.pointerup={selection.finish_drag()}
    on.pointercancel={selection.cancel_drag()}
  >
    for machine in session.played.machines key machine.player {
      <Strip machine={machine} pixels={@pixels}/>
    }
    <Band class="in-view" ticks={camera.shown.ticks()} within={@whole}/>
    <Band class="playhead" ticks={playhead.ticks} within={@whole}/>
    if selection.patch is some(patch) { <Band class="patch" ticks={patch} within={@whole}/> }
  </div>
}

view TimeAxis() {
  live game = session.recorded
  live step = @game.rate * clock_step(F64(@game.length) / F64(@game.rate) / 7.0)

  <div class="axis hint" aria-hidden="true">
    for tick in (-@game.first_tick).floor_mod(@step)..@game.length by @step {
      <span style.left="{100.0 * @whole.fraction_at(F64(tick))}%">{@game.clock(tick)}</span>
    }
  </div>
}

view PatchButtons() {
  <div class="patches">
    <span class="hint">
      if selection.roughest.is_empty() {
        "No machine ever had to rewind. If you expected some to, check that times count from tick 0."
      } else {
        "Drag across the strips to select a patch, or pick one of the roughest:"
      }
    </span>
    for patch in selection.roughest key patch.from {
      <button
        class="small rough"
        aria-pressed={selection.patch == patch}
        on.click={selection.visit(patch)}
      >
        {session.recorded.describe(patch)}
      </button>
    }
  </div>
}

view OverrunButtons() {
  <div class="patches overruns">
    <WindowField/>
    <span class="hint">
      if selection.longest_overruns.is_empty() {
        "No machine goes over it."
      } else {
        "Pick one of the longest overruns:"
      }
    </span>
    for overrun in selection.longest_overruns key (overrun.player, overrun.ticks.from) {
      name = session.recorded.players[overrun.player]
      <button
        class="small overrun"
        aria-pressed={selection.patch == overrun.with_cause(session.rollback_window)}
        on.click={selection.visit_overrun(overrun)}
      >
        "{name}, {session.recorded.describe(overrun.ticks)}"
      </button>
    }
    <p class="key hint"><i class="over"></i><span>"Over the window"</span></p>
  </div>
}

view WindowField() {
  // A tied field goes back to what it had, so typing 61 doesn't leave the window at 6.
  var typed = session.rollback_window

  <label class="window">
    "Rollback window"
    <input
      type="number"
      min="1"
      max="60"
      value={edit @typed}
      on.input={session.set_window(@typed)}
    />
  </label>
  <span class="hint">
    {if @typed == 1 { "tick." } else { "ticks." }}
  </span>
}

view Strip(machine: Machine, pixels: F64) {
  live length = session.recorded.length

  <svg
    class="strip"
    viewBox="0 0 {@length} 1"
    preserveAspectRatio="none"
    role="img"
    aria-label="Replayed ticks on {session.recorded.players[machine.player]}'s machine"
  >
    for stripe in stripes(machine.rewinds, @length, stripe_count) {
      <rect class="heat-{stripe.level}" x={stripe.from} width={stripe.to - stripe.from} height="1"/>
    }
    <path
      class="over"
      transform="scale({F64(@length) / pixels} 1)"
      d={mark_path(session.overruns, machine.player, Frame { shown: @whole, pixels }, 0.5)}
    />
  </svg>
}

view HeatKey() {
  <p class="key hint">
    <span>"Replays of each tick: 0"</span>
    for level in 0..=top_level { <i class="heat-{level}"></i> }
    <span>"over 1.5"</span>
  </p>
}
