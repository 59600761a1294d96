// The title, the controls that open a match, and the match's totals.
import icons { Icon }
import widgets/menus
import ../logs/generator { Scenario }
import ../rules/cost { cost_of }
import ../rules/overruns { total_ticks }
import ../state/commands
import ../state/draft
import ../state/opening
import ../state/session
import ../logs/example { example_log }
import ../logs/reader { read_log }
import ./icon_button { IconButton }

const example_title = "A tiny example"

pub view Masthead() {
  <header>
    <svg class="logo" viewBox="0 0 40 32" aria-hidden="true">
      <path d="M36 28A16 24 0 0 0 4 28" stroke="#fb8b4b"/>
      <path d="M28 28A8 12 0 0 0 12 28" stroke="#d1435e"/>
    </svg>
    <div class="title">
      <h1>"Rollback Tick Viewer"</h1>
      <p class="hint">"Each machine guesses the others' buttons, and rewinds when it was wrong."</p>
    </div>
    <div class="row">
      <MatchMenu/>
      if session.source is :generated(scenario, seed) {
        <button on.click={opening.open_generated(scenario, seed + 1)}>
          <Icon name={icons.dices}/>"Another match"
        </button>
      }
      <button class="primary" on.click={draft.show()}>
        <Icon name={icons.clipboard_paste}/>"Paste a log"
      </button>
      <IconButton label="Help" on.click={commands.run(:help)}>
        <Icon name={icons.circle_question_mark}/>
      </IconButton>
    </div>
  </header>
}

view MatchMenu() {
  <menus.Menu id="match-menu">
    view label() {
      <span class="match-title">{session.title}</span>
      <Icon name={icons.chevron_down}/>
    }
    for scenario in Scenario.all {
      <menus.MenuItem on.click={opening.open_generated(scenario, 1)}>
        {scenario.title}
      </menus.MenuItem>
    }
    <menus.MenuItem on.click={opening.open(:given(example_title), read_log(example_log))}>
      {example_title}
    </menus.MenuItem>
    <hr/>
    <menus.MenuItem on.click={download_log()}>"Download this match's log"</menus.MenuItem>
  </menus.Menu>
}

fn download_log() {
  Files.download(Files.from_bytes("match.csv", "text/csv", session.match_log.to_text().bytes))
}

pub view Totals() {
  live cost = cost_of(session.played.rewinds())
  live wrong = session.played.count_inputs(verdict => verdict is :guessed_wrong(_))
  live late = @wrong + session.played.count_inputs(verdict => verdict == :guessed_right)
  live missing = session.played.count_inputs(verdict => verdict == :missing)

  <ul class="totals" aria-label="Totals">
    <Total count={@late} one="late input" many="late inputs"/>
    <Total count={@wrong} one="guessed wrong" many="guessed wrong"/>
    <Total count={@cost.rewinds} one="rewind" many="rewinds"/>
    <Total count={@cost.replayed} one="tick replayed" many="ticks replayed"/>
    <Total count={session.overruns.size} one="overrun" many="overruns"/>
    <Total
      count={total_ticks(session.overruns)}
      one="tick over the window"
      many="ticks over the window"
    />
    if @missing > 0 {
      <Total count={@missing} one="input never arrived" many="inputs never arrived"/>
    }
    if session.added_delay > 0 {
      <li class="primary">"with {session.delay_label}"</li>
    }
  </ul>
}

view Total(count: Int, one: Str, many: Str) {
  <li>
    <b>{count.with_commas()}</b> " " {if count == 1 { one } else { many }}
  </li>
}
