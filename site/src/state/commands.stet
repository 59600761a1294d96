// The keyboard's shortcuts.
import widgets/shortcuts { Command, Keys }
import ./camera
import ./playback
import ./playhead
import ./selection

pub table Action  | keys: Keys    | label: Str {
  earlier         | "left"        | "Go back a tick"
  later           | "right"       | "Go on a tick"
  leap_back       | ","           | "Go back a quarter of the view"
  leap_on         | "."           | "Go on a quarter of the view"
  previous_rewind | "shift+left"  | "Go to the previous rewind"
  next_rewind     | "shift+right" | "Go to the next rewind"
  play            | "p"           | "Play or pause"
  zoom_in         | "="           | "Zoom in"
  zoom_out        | "-"           | "Zoom out"
  show_all        | "0"           | "Show every tick"
  start_patch     | "i"           | "Start the selection at this tick"
  end_patch       | "o"           | "End the selection at this tick"
  deselect        | "escape"      | "Clear the selection"
  help            | "?"           | "Show this help"
}

pub const all = Action.all.map(id => Command { id, label: id.label, keys: id.keys })

pub var shows_help = false

pub fn close_help() { @shows_help = false }

pub fn run(command: Action) {
  match command {
    :earlier => playhead.step(-1)
    :later => playhead.step(1)
    :leap_back => playhead.leap(-1)
    :leap_on => playhead.leap(1)
    :previous_rewind => playhead.go_to_previous_rewind()
    :next_rewind => playhead.go_to_next_rewind()
    :play => playback.toggle()
    :zoom_in => camera.zoom(2.0, playhead.now)
    :zoom_out => camera.zoom(0.5, playhead.now)
    :show_all => camera.show_all()
    :start_patch => selection.start_at(playhead.now)
    :end_patch => selection.end_at(playhead.now)
    :deselect => selection.back_out()
    :help => @shows_help = true
  }
}
