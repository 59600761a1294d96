// The whole match, as a heat strip for each machine.
import ../rules/heat { stripes, top_level }
import ../rules/machine { Machine }
import ../state/session
import ./masthead { Totals }

const stripe_count = 200

pub view Overview() {
  <section class="panel" aria-label="Whole match">
    <header>
      <h2>"Whole match"</h2>
      <Totals/>
      <HeatKey/>
    </header>
    <div class="strips">
      <div class="names">
        for machine in session.recorded.machines key machine.player {
          <span>{session.recorded.players[machine.player]}</span>
        }
      </div>
      <div id="heat">
        for machine in session.recorded.machines key machine.player { <Strip machine={machine}/> }
      </div>
    </div>
  </section>
}

view Strip(machine: Machine) {
  live length = session.recorded.length

  <svg
    class="strip"
    viewBox="0 0 {@length} 1"
    preserveAspectRatio="none"
    role="img"
    aria-label="Replayed ticks on {session.recorded.players[machine.player]}'s machine"
  >
    for stripe in stripes(machine.rewinds, @length, stripe_count) {
      <rect class="heat-{stripe.level}" x={stripe.from} width={stripe.to - stripe.from} height="1"/>
    }
  </svg>
}

view HeatKey() {
  <p class="key hint">
    <span>"Replays of each tick: 0"</span>
    for level in 0..=top_level { <i class="heat-{level}"></i> }
    <span>"over 1.5"</span>
  </p>
}
