import ../logs/reader { read_log }
import ../rules/game { rebuild }
import ../rules/model { messy_log, play }
import ./viewport { Viewport }

fn drawn(arcs: [(Int, Size)], frame: Frame) -> Text {
  rewinds = arcs.map(((at, to)) => Rewind { at, to })
  in_frame(rewinds, frame).map(rewind => "{rewind.at} to {rewind.to}").join(", ")
}

test "an arc is drawn if any of it is in view, even with both of its ends outside" {
  frame = Frame { shown: Viewport(10.0, 10.0, 100), pixels: 800.0 }
  expect drawn([(9, 5), (10, 6), (25, 19), (26, 20), (40, 2)], frame)
    == "10 to 6, 25 to 19, 40 to 2"
}

test "of the arcs that start in one pixel, the deepest is drawn" {
  frame = Frame { shown: Viewport.whole(1000), pixels: 100.0 }
  expect drawn([(11, 10), (13, 4), (18, 16), (21, 20)], frame) == "13 to 4, 21 to 20"
}

// Reads each step of the area back as a number of ticks, on a scale whose top line is for four.
fn unconfirmed_drawn(machine: Machine, frame: Frame) -> List<Int> {
  path = unconfirmed_path(machine, frame, DepthScale { deepest: 4, pixels: 80.0 })
  heights = path.split('V').list().filter_map(step => step.cut('H').0.to_float())
  heights.map(height => (4.0 * (height / 80.0).pow(2.0)).round().to_int_clamped(0, 99))
}

test "a stall with no rewind is drawn at its full height, however narrow it is" {
  lines = List.filled_by(20, tick => "{tick} Ana Bo - {if tick == 2 { 9 } else { tick }}")
  machine = rebuild(read_log("rate 1000\n{lines.join("\n")}")).machines[0]
  peaks = [800.0, 2.0].map(
    pixels => unconfirmed_drawn(machine, Frame { shown: Viewport.whole(20), pixels }).max() else 0
  )
  expect peaks == [7, 7]
}

test "each pixel of the area is as high as the most ticks that were unconfirmed in it" (seed: Int) {
  messy = messy_log(seed)
  game = rebuild(messy)
  machine = game.machines[0]
  turns = play(messy, game.players[machine.player], 0, 16)
  behind = List.filled_by(16, now => {
    is_finished = messy.first_tick() + turns[now].confirmed == messy.end_tick()
    if is_finished { 0 } else { now + 1 - turns[now].confirmed }
  })

  ticks_per_pixel = each(1, 2, 8)
  frame = Frame { shown: Viewport.whole(16), pixels: F64(16 / ticks_per_pixel) }
  var peaks = List<Int>()
  for pixel in behind.chunks(ticks_per_pixel) { peaks.push(pixel.max() else 0) }

  expect unconfirmed_drawn(machine, frame) == peaks
}
