import ../logs/log { max_ticks }
import ../rules/span { Span }
import ./viewport { Viewport }

fn drawn(runs: [(Size, Size)], frame: Frame) -> List<(F64, F64)> {
  overruns = runs.map(((from, to)) => Overrun { player: 0, ticks: Span { from, to } })
  mark_path(overruns, 0, frame, 9.0).split('M').list()[1..].map(box => {
    [left, _, right, ..] =
      box.replace("H", " ").replace("V", " ").words().list() else panic("not a box")
    (left.to_float() else panic("not a number"), right.to_float() else panic("not a number"))
  })
}

test "a mark covers its ticks, and is cut to the view" {
  frame = Frame { shown: Viewport(10.0, 10.0, 100), pixels: 100.0 }
  expect drawn([(2, 5), (8, 11), (13, 15), (19, 90), (95, 99)], frame)
    == [(0.0, 10.0), (30.0, 50.0), (90.0, 100.0)]
  expect drawn([(5, 10), (20, 25)], frame).is_empty()
}

type Tick = Int where 0 <= it < max_ticks

test "one tick in thirty minutes is four pixels wide, over its place and within the frame" (
  tick: Tick,
) {
  frame = Frame { shown: Viewport.whole(max_ticks), pixels: each(250.0, 1700.0) }
  [(left, right)] = drawn([(tick, tick + 1)], frame) else panic("expected one box")
  expect 0.0 <= left <= frame.middle(tick) <= right <= frame.pixels
  expect (right - left - 4.0).abs() < 0.11
}

test "thousands of overruns make no more boxes than fit" {
  frame = Frame { shown: Viewport.whole(max_ticks), pixels: 800.0 }
  runs = List.filled_by(max_ticks / 2, i => (Size(2 * i), Size(2 * i + 1)))
  expect drawn(runs, frame) == [(0.0, 800.0)]
}
