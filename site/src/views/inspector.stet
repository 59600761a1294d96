// The controls that move through the match, and each machine at the tick that they've reached.
import icons { Icon }
import ../rules/snapshot { Certainty }
import ../state/playback { Speed }
import ../state/playhead
import ../state/session
import ./icon_button { IconButton }
import ./machine_card { MachineCard, slot_class }

pub view Inspector() {
  live number = session.recorded.number(playhead.now)

  <section class="panel" aria-label="Tick by tick">
    <header>
      <h2 id="now">"Tick {@number}"</h2>
      <span id="elapsed" class="muted">
        "at {(session.recorded.milliseconds(@number) / 1000.0).to_fixed(3)} s"
      </span>
      <Transport/>
      <Speeds/>
    </header>
    for machine in session.played.machines key machine.player {
      <MachineCard machine={machine} now={playhead.now}/>
    }
    <ul class="legend hint" aria-label="Key">
      for certainty in Certainty.all {
        if certainty == :before_log and not session.has_ticks_before_log { continue }
        if certainty == :after_log and not session.has_ticks_after_log { continue }
        <li><i class={slot_class(certainty)}></i>{certainty.label}</li>
      }
      <li><i class="slot-changed"></i>"Changed by this rewind"</li>
    </ul>
  </section>
}

view Transport() {
  <div class="transport">
    <IconButton
      label="Previous rewind"
      disabled={playhead.previous_rewind is none}
      on.click={playhead.go_to_previous_rewind()}
    >
      <Icon name={icons.skip_back}/>
    </IconButton>
    <IconButton label="Previous tick" disabled={playhead.now == 0} on.click={playhead.step(-1)}>
      <Icon name={icons.chevron_left}/>
    </IconButton>
    <button class="small play" on.click={playback.toggle()}>
      if playback.is_playing {
        <Icon name={icons.pause}/> "Pause"
      } else {
        <Icon name={icons.play}/> "Play"
      }
    </button>
    <IconButton
      label="Next tick"
      disabled={playhead.now == playhead.last_tick}
      on.click={playhead.step(1)}
    >
      <Icon name={icons.chevron_right}/>
    </IconButton>
    <IconButton
      label="Next rewind"
      disabled={playhead.next_rewind is none}
      on.click={playhead.go_to_next_rewind()}
    >
      <Icon name={icons.skip_forward}/>
    </IconButton>
  </div>
}

view Speeds() {
  <div class="segmented" role="group" aria-label="Speed">
    for speed in Speed.all {
      <button
        class="small"
        aria-pressed={playback.speed == speed}
        on.click={playback.set_speed(speed)}
      >
        {speed.label}
      </button>
    }
  </div>
}
