test "zooming keeps what's under the pointer in place, even at the limit" {
  start = Viewport(100.0, 200.0, 1000)
  expect start.zoomed(2.0, 0.25).ticks() == Span { from: 125, to: 225 }
  expect start.zoomed(1e9, 0.5).ticks() == Span { from: 197, to: 203 }
}

type Move = zoom(percent: u16, anchor: u8) | pan(percent: i16)

test "no run of moves leaves the match" (size: u16, moves: List<Move>) {
  length = Int(size) + 1
  var shown = Viewport.whole(length)
  for move in moves {
    shown = match move {
      :zoom(percent, anchor) => shown.zoomed(F64(percent) / 100.0, F64(anchor) / 255.0)
      :pan(percent) => shown.panned(F64(percent) / 100.0)
    }

    expect 0.0 <= shown.start <= F64(length) - shown.width
    expect shown.ticks().size() >= min(length, 6)
  }
}
