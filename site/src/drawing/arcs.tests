import ./viewport { Viewport }

fn drawn(arcs: [(Int, Size)], frame: Frame) -> Text {
  rewinds = arcs.map(((at, to)) => Rewind { at, to })
  in_frame(rewinds, frame).map(rewind => "{rewind.at} to {rewind.to}").join(", ")
}

test "an arc is drawn if any of it is in view, even with both of its ends outside" {
  frame = Frame { shown: Viewport(10.0, 10.0, 100), pixels: 800.0 }
  expect drawn([(9, 5), (10, 6), (25, 19), (26, 20), (40, 2)], frame)
    == "10 to 6, 25 to 19, 40 to 2"
}

test "of the arcs that start in one pixel, the deepest is drawn" {
  frame = Frame { shown: Viewport.whole(1000), pixels: 100.0 }
  expect drawn([(11, 10), (13, 4), (18, 16), (21, 20)], frame) == "13 to 4, 21 to 20"
}
