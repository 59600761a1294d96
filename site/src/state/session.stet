// The match that's open.
import ../logs/generator { Scenario, generate }
import ../logs/log { MatchLog }
import ../rules/delay { Delay, DelayFor }
import ../rules/game { Game, rebuild }
import ../rules/overruns { Overrun, find_overruns }
import ../rules/window { RollbackWindow }

pub type Source = generated(scenario: Scenario, seed: Int) | given(title: Text)

pub var source: Source = :generated(:wifi, 1)
pub var match_log = generate(:wifi, 1)
pub live recorded: Game = rebuild(@match_log)

// The legends explain these three kinds of tick only if the match has some.
pub live has_ticks_before_log = @recorded.count_inputs(verdict => verdict == :before_log) > 0
pub live has_ticks_after_log = @recorded.count_inputs(verdict => verdict == :after_log) > 0
pub live has_losses = @recorded.count_inputs(verdict => verdict == :missing) > 0

pub var added_delay: Delay = 0
pub var delay_for = DelayFor.everyone

// These are none if the delay is for everyone.
pub live delayed_player: Size? = if @delay_for is :only(player) { player } else { none }
pub live delayed_name: Text? = @delayed_player.map(player => @recorded.players[player])

// As in "2 ticks of added delay for Bo".
pub live delay_label: Text = "{@added_delay.with_noun("tick", "ticks")} of added delay"
  + (@delayed_name.map(name => " for {name}") else "")

// The match as it's drawn, which is with the delay that's being tried.
pub live played: Game = if @added_delay == 0 {
  @recorded
} else {
  @recorded.with_delay(@added_delay, @delay_for)
}

// This belongs to the engineer's game, so it stays when another match opens.
pub var rollback_window: RollbackWindow = 8
pub live overruns: List<Overrun> = find_overruns(@played, @rollback_window)

pub live title: Text = match @source {
  :generated(scenario, seed) => "{scenario.title} #{seed}"
  :given(name) => name
}

pub fn replace_match(from: Source, take opened: MatchLog) {
  @source = from
  @match_log = opened
  @added_delay = 0
  @delay_for = :everyone
}

pub fn try_delay(ticks: Delay) { @added_delay = ticks }

pub fn choose_delayed(player: Size?) {
  @delay_for = if player is some(chosen) { :only(chosen) } else { :everyone }
}

pub fn set_window(ticks: RollbackWindow) { @rollback_window = ticks }
