// The title, the controls that open a match, and the match's totals.
import icons { Icon }
import widgets/menus
import ../logs/generator { Scenario }
import ../rules/cost { cost_of }
import ../state/session

pub view Masthead() {
  <header>
    <svg class="logo" viewBox="0 0 40 32" aria-hidden="true">
      <path d="M36 28A16 24 0 0 0 4 28" stroke="#fb8b4b"/>
      <path d="M28 28A8 12 0 0 0 12 28" stroke="#d1435e"/>
    </svg>
    <div class="title">
      <h1>"Rollback Tick Viewer"</h1>
      <p class="hint">"Each machine guesses the others' buttons, and rewinds when it was wrong."</p>
    </div>
    <div class="row"><MatchMenu/></div>
  </header>
}

view MatchMenu() {
  <menus.Menu id="match-menu">
    view label() {
      "{session.scenario.title} #{session.seed}" <Icon name={icons.chevron_down}/>
    }
    for scenario in Scenario.all {
      <menus.MenuItem on.click={session.open_generated(scenario, 1)}>
        {scenario.title}
      </menus.MenuItem>
    }
  </menus.Menu>
  <button on.click={session.open_generated(session.scenario, session.seed + 1)}>
    <Icon name={icons.dices}/>"Another match"
  </button>
}

pub view Totals() {
  live cost = cost_of(session.recorded.rewinds())
  live wrong = session.recorded.count_inputs(verdict => verdict is :guessed_wrong(_))
  live late = @wrong + session.recorded.count_inputs(verdict => verdict == :guessed_right)

  <ul class="totals" aria-label="Totals as recorded">
    <Total count={@late} one="late input" many="late inputs"/>
    <Total count={@wrong} one="guessed wrong" many="guessed wrong"/>
    <Total count={@cost.rewinds} one="rewind" many="rewinds"/>
    <Total count={@cost.replayed} one="tick replayed" many="ticks replayed"/>
  </ul>
}

view Total(count: Int, one: Str, many: Str) {
  <li>
    <b>{count.with_commas()}</b> " " {if count == 1 { one } else { many }}
  </li>
}
