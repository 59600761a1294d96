// The timeline, which zooms from the whole match down to single ticks.
import icons { Icon }
import page
import extra/gestures
import ../drawing/arcs { DepthScale, Severity }
import ../drawing/cells { Shade }
import ../drawing/frame { Frame }
import ../rules/cost { cost_of }
import ../state/camera
import ../state/playhead
import ../state/selection
import ../state/session
import ./band { Band }
import ./icon_button { IconButton }
import ./lane { Lane, LaneLabels }

// A click this near to a rewind picks it.
const aim_pixels = 8.0

pub view Timeline() {
  live ticks = camera.shown.ticks()
  live scale = DepthScale {
    deepest: max(cost_of(session.recorded.rewinds()).deepest, 4),
    pixels: if session.recorded.machines.size > 2 { 60.0 } else { 80.0 },
  }

  <section class="panel" aria-label="Timeline">
    <header>
      <h2>"Rewinds"</h2>
      <span id="shown" class="muted">"Showing {session.recorded.describe(@ticks)}"</span>
      <ZoomButtons/>
    </header>
    <div class="lanes">
      <div class="gutter">
        for machine in session.recorded.machines key machine.player {
          <LaneLabels machine={machine} scale={@scale}/>
        }
      </div>
      <Stage scale={@scale}/>
    </div>
    <Key/>
  </section>
}

view ZoomButtons() {
  <div class="zoom">
    <span class="hint wide-only">"Click a tick, drag to pan, Ctrl-scroll or pinch to zoom"</span>
    <IconButton
      label="Zoom out"
      disabled={not camera.shown.can_zoom_out()}
      on.click={camera.zoom(0.5, playhead.now)}
    >
      <Icon name={icons.zoom_out}/>
    </IconButton>
    <IconButton
      label="Zoom in"
      disabled={not camera.shown.can_zoom_in()}
      on.click={camera.zoom(2.0, playhead.now)}
    >
      <Icon name={icons.zoom_in}/>
    </IconButton>
    <IconButton
      label="Show every tick"
      disabled={not camera.shown.can_zoom_out()}
      on.click={camera.show_all()}
    >
      <Icon name={icons.move_horizontal}/>
    </IconButton>
  </div>
}

view Stage(scale: DepthScale) {
  var pixels = 800.0
  var pointers = gestures.Pointers.new()
  live frame = Frame { shown: camera.shown, pixels: @pixels }

  task measure {
    await page.watch_rect("#stage", box => if box is some(found) {
      @pixels = max(found.width, 1.0)
    })
  }

  fn pick(event: PointerEvent) {
    slack = (aim_pixels / @frame.tick_width()).floor().to_int_clamped(0, session.recorded.length)
    playhead.go_near(camera.shown.tick_at(event.x / event.width), slack)
  }

  // A wheel that's turned up or down is left to scroll the page.
  fn turn_wheel(event: PointerEvent) {
    motion = gestures.wheel(event)
    if motion.scale == 1.0 and motion.dx.abs() <= motion.dy.abs() { return }
    event.prevent_default()
    camera.follow(motion, event.width)
  }

  <div
    id="stage"
    on.pointerdown={@pointers.press(event)}
    on.pointermove={if @pointers.move(event) is some(motion) { camera.follow(motion, event.width) }}
    on.pointerup={if @pointers.lift(event) { pick(event) }}
    on.pointercancel={@pointers.cancel(event)}
    on.wheel={turn_wheel(event)}
  >
    <Ruler frame={@frame}/>
    for i, machine in session.played.machines key machine.player {
      <Lane
        machine={machine}
        recorded={session.recorded.machines[i].rewinds}
        frame={@frame}
        scale={scale}
      />
    }
    <Band class="playhead" ticks={playhead.ticks} within={camera.shown}/>
    if selection.patch is some(patch) {
      <Band class="patch" ticks={patch} within={camera.shown}/>
    }
  </div>
}

view Ruler(frame: Frame) {
  live digits = "{session.recorded.number(session.recorded.length)}".size

  <svg class="ruler" height="20" aria-hidden="true">
    for tick in frame.marks(session.recorded.first_tick, 20.0 + 7.0 * F64(@digits)) {
      <text x={frame.middle(tick)} y="11">"{session.recorded.number(tick)}"</text>
      <rect x={frame.middle(tick)} y="15" width="1" height="5"/>
    }
  </svg>
}

view Key() {
  <ul class="legend hint" aria-label="Key">
    <li>"Ticks rewound"</li>
    for level in Severity.all { <li><i class="arc-key {level.name}"></i>{level.label}</li> }
    if session.added_delay > 0 { <li><i class="arc-key recorded"></i>"As recorded"</li> }
    <li><i class="unconfirmed-key"></i>"Unconfirmed"</li>
    <li><i class="over"></i>"Over the window"</li>
    for shade in Shade.all {
      if shade == :lost and not session.has_losses { continue }
      if shade == :before_log and not session.has_ticks_before_log { continue }
      if shade == :after_log and not session.has_ticks_after_log { continue }
      <li><i class="cell-key {shade.name}"></i>{shade.label}</li>
    }
  </ul>
}
