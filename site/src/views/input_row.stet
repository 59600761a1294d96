// One player's inputs on another's machine, with a cell for each tick.
import ../drawing/cells { Shade, cell_path }
import ../drawing/frame { Frame }
import ../rules/feed { spoken, written }
import ../rules/remote { Remote }

pub const row_height = 28.0

const letter_width = 6.6

pub view InputRow(remote: Remote, frame: Frame, top: F64) {
  live letters = ((frame.tick_width() - 2.0) / letter_width).floor().to_int_clamped(0, 99)

  <g transform="translate(0 {top + row_height / 2.0})">
    for shade in Shade.all {
      <path
        class="cells {shade.name}"
        stroke-width={row_height - 2.0}
        d={cell_path(remote.verdicts, shade, frame)}
      />
    }
    if @letters >= 4 {
      <Labels remote={remote} frame={frame} letters={@letters}/>
    }
  </g>
}

// Each cell's real buttons, with the guess struck out above them if it was wrong.
view Labels(remote: Remote, frame: Frame, letters: Int) {
  live ticks = frame.shown.ticks()

  for tick in max(@ticks.from, remote.feed.start.tick)..min(@ticks.to, remote.feed.end) {
    x = frame.middle(tick)
    real = remote.feed.inputs[tick].map(input => abridged(input.buttons, letters)) else "?"
    if remote.verdicts[tick] is :guessed_wrong(guess) {
      <text class="guess" x={x} y="-3">{abridged(spoken(guess), letters)}</text>
      <text class="real" x={x} y="9">{real}</text>
    } else {
      <text class="real" x={x} y="4">{real}</text>
    }
  }
}

fn abridged(buttons: Str, letters: Int) -> Text {
  if buttons.char_count() <= letters { return written(buttons) }
  var start = ""
  for letter in buttons.chars {
    if start.char_count() == letters - 1 { break }
    start.push_char(letter)
  }

  start + "…"
}
