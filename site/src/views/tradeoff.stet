// What each amount of input delay would cost, and what it would save in the selected patch.
import fields
import extra/data_table
import ../rules/cost { Cost }
import ../rules/delay { Delay, max_delay }
import ../state/camera
import ../state/delay_table
import ../state/selection
import ../state/session

data Choice { delay: Delay, lag: Text, rewinds: Int, replayed: Int, deepest: Int, over: Int }

Choice is fields.Fields

fn lag(ticks: Int) -> Text {
  ms = session.recorded.milliseconds(ticks).round().to_int() else panic("a log's length is limited")
  "{ms.with_commas()} ms"
}

fn choice_of(ticks: Delay) -> Choice {
  Cost { rewinds, replayed, deepest } = delay_table.costs[ticks]
  Choice {
    delay: ticks,
    lag: lag(ticks),
    rewinds,
    replayed,
    deepest,
    over: delay_table.ticks_over[ticks],
  }
}

pub view Tradeoff() {
  <section class="panel" aria-label="Input delay">
    <h2>"What would input delay buy?"</h2>
    <Scope/>
    <DelayFields/>
    <Choices/>
    <p id="advice" role="status"><WindowAdvice/></p>
    <p id="outcome" role="status"><Outcome/></p>
    <p class="hint">
      "This counts every machine's rewinds that go back into these ticks. "
      "Over adds up each machine's ticks over the window. "
      "Both assume that players press the same buttons at the same times."
    </p>
    if session.delayed_name is some(name) {
      <p id="delay-assumed" class="hint">
        "Each input keeps its tick, and only {name}'s arrive that many ticks sooner, on every machine."
      </p>
    }
  </section>
}

view Scope() {
  <div class="scope">
    <b id="scope">"In {selection.scope_name}"</b>
    <button class="small" on.click={selection.select(camera.shown.ticks())}>
      "Use ticks in view"
    </button>
    <button class="small" disabled={selection.patch is none} on.click={selection.clear()}>
      "Clear"
    </button>
  </div>
}

view DelayFields() {
  <div class="delay">
    <label>
      "Added delay"
      <input
        type="range"
        min="0"
        max={max_delay}
        value={session.added_delay}
        on.input={session.try_delay(value)}
        on.keydown={if event.key.starts_with("Arrow") { event.stop_propagation() }}
      />
    </label>
    <label>
      "Delay for"
      <select value={session.delayed_player} on.change={session.choose_delayed(value)}>
        <option value="">"Everyone"</option>
        for player, name in session.recorded.players key player {
          <option value="{player}">{name}</option>
        }
      </select>
    </label>
  </div>
}

view Choices() {
  live columns = [
    data_table.column("delay", "Delay", sortable: false),
    data_table.column("lag", "Input lag", sortable: false, numeric: true),
    data_table.column("rewinds", "Rewinds", sortable: false, numeric: true),
    data_table.column("replayed", "Replayed", sortable: false, numeric: true),
    data_table.column("deepest", "Deepest", sortable: false, numeric: true),
    data_table.column("over", "Over", sortable: false, numeric: true),
  ]
  live choices = List.filled_by(max_delay + 1, ticks => choice_of(Delay(ticks)))

  // One player's delay can add rewinds, so the first row may not have the most.
  live most_rewinds = delay_table.costs.map(cost => cost.rewinds).max() else 0
  live table = data_table.table(@choices, choice => "{choice.delay}", @columns)

  <data_table.Table class="figures choices" table={@table} label="Each delay" cards={false}>
    view cell(choice, field) {
      match field {
        "delay" => <TryButton ticks={choice.delay}/>
        "lag" => <Bar class="lag" amount={choice.delay} most={max_delay} text={choice.lag}/>
        "rewinds" => <Bar
          class="rewinds"
          amount={choice.rewinds}
          most={@most_rewinds}
          text={choice.rewinds.with_commas()}
        />
        "replayed" => "{choice.replayed.with_commas()}"
        "deepest" => "{choice.deepest.with_commas()}"
        "over" => "{choice.over.with_commas()}"
        else => "{@table.cell_text(choice, field)}"
      }
    }
  </data_table.Table>
}

view TryButton(ticks: Delay) {
  <button
    class="plain try"
    aria-label="Try {ticks.with_noun("tick", "ticks")} of delay"
    aria-pressed={session.added_delay == ticks}
    on.click={session.try_delay(ticks)}
  >
    "+{ticks}"
  </button>
}

// The bar goes under its number, so that its end never falls among the digits.
view Bar(amount: Int, most: Int, text: Str, ...span) {
  <span class="gauge" style.--share="{100 * amount / max(most, 1)}%" ...>
    <span>{text}</span>
    <span class="bar"></span>
  </span>
}

view WindowAdvice() {
  live game = session.recorded

  match delay_table.advice {
    :least_delay(0) => "These ticks stay within the window."
    :least_delay(ticks) => {
      "Staying within the window here takes "
      <b>"{ticks.with_noun("tick", "ticks")} ({lag(ticks)})"</b>
      if session.delayed_name is some(name) { " of delay for {name}." } else { " of delay." }
    }
    :none_will_do(loss) => {
      "No delay keeps these ticks within the window: tick {@game.number(loss.tick)} "
      "from {@game.players[loss.from]} never reaches {@game.players[loss.to]}."
    }
    :none_will_do_for(player) => {
      name = @game.players[player]
      "No delay for {name} alone keeps these ticks within the window."
    }
  }
}

view Outcome() {
  live before = delay_table.costs[0]
  live after = delay_table.costs[session.added_delay]

  // One player's delay can bring a rewind to ticks that had none.
  live has_none = @before.rewinds == 0 and @after.rewinds == 0

  if session.added_delay > 0 {
    if session.delayed_name is some(name) { "{name}'s presses" } else { "Every press" }
    " would show " <b>"{lag(session.added_delay)} later"</b> ". "
  }
  if @has_none and selection.is_replayed {
    "These ticks are replayed only by rewinds that go back before them."
  } else if @has_none {
    "There are no rewinds here to remove."
  } else if session.added_delay == 0 {
    if session.delay_for == :everyone {
      "Removing every rewind here would take "
      <b>"{@before.deepest.with_noun("tick", "ticks")} ({lag(@before.deepest)})"</b>
      " of delay. "
    }
    "Pick a row to see the arcs shrink."
  } else {
    "In return, "
    <b>"rewinds go from {@before.rewinds.with_commas()} to {@after.rewinds.with_commas()}"</b>
    ", and replayed ticks from {@before.replayed.with_commas()} to {@after.replayed.with_commas()}."
  }
}
