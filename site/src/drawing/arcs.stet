// The shapes above a machine's inputs, as SVG path data. The baseline is y = 0, and up is negative.
import ../rules/machine { Machine }
import ../rules/rewinds { Rewind }
import ./frame { Frame, px }

pub table Severity | label: Str {
  slight           | "1–3"
  felt             | "4–7"
  harsh            | "8+"
}

pub table severity(depth: Int) -> Severity {
  0..=3 => :slight
  4..=7 => :felt
  else  => :harsh
}

// Heights go by the square root of the depth, so that shallow rewinds show beside the deepest.
pub data DepthScale { deepest: Int, pixels: F64 }

pub fn DepthScale.height(self, depth: Int) -> F64 { @pixels * (F64(depth) / F64(@deepest)).sqrt() }

// The rewinds that reach into the frame. Of those that start in one pixel, only the deepest is
// kept.
pub fn in_frame(rewinds: [Rewind], frame: Frame) -> List<Rewind> {
  claim every drawn in result { rewinds.has(drawn) }

  // A rewind that's in view is only left out for one that's as deep, and starts in the same pixel.
  claim every rewind in rewinds {
    if rewind.at >= frame.shown.ticks().from and rewind.to < frame.shown.ticks().to {
      any drawn in result { stands_for(drawn, rewind, frame) }
    }
  }

  ticks = frame.shown.ticks()
  var kept = List<Rewind>()
  for rewind in rewinds {
    if rewind.at < ticks.from or rewind.to >= ticks.to { continue }
    if kept.last() is some(last) and frame.left(last.at).floor() == frame.left(rewind.at).floor() {
      if rewind.depth() <= last.depth() { continue }
      _ = kept.pop()
    }

    kept.push(rewind)
  }

  kept
}

spec fn stands_for(drawn: Rewind, rewind: Rewind, frame: Frame) -> Bool {
  drawn == rewind
    or (frame.left(drawn.at).floor() == frame.left(rewind.at).floor()
      and drawn.at - drawn.to >= rewind.at - rewind.to)
}

// Each arc leaves the tick on which the machine rewound, and lands on the one that it went back to.
pub fn arc_path(rewinds: [Rewind], frame: Frame, scale: DepthScale) -> Text {
  var path = ""
  for rewind in rewinds {
    (start, end) = (frame.middle(rewind.at), frame.middle(rewind.to))

    // A curve rises three quarters of the way to its control points.
    control = px(-scale.height(rewind.depth()) / 0.75)
    path.add("M{px(start)} 0C{px(start)} {control} {px(end)} {control} {px(end)} 0")
  }

  path
}

pub fn arrowhead_path(rewinds: [Rewind], frame: Frame) -> Text {
  if frame.tick_width() < 3.0 { return "" }
  rewinds.map(rewind => "M{px(frame.middle(rewind.to))} 2l-3.5 -8h7z").join("")
}

// An area that's as high as the number of ticks that the machine has run and not yet confirmed.
// Where ticks share a pixel, it shows the worst. A long stall runs off the top of the lane.
pub fn unconfirmed_path(machine: Machine, frame: Frame, scale: DepthScale) -> Text {
  ticks = frame.shown.ticks()
  step = (1.0 / frame.tick_width()).ceil().to_int_clamped(1, ticks.size())
  var path = "M{px(frame.left(ticks.from))} 0"
  for tick in ticks.from..ticks.to by step {
    var most = 0
    for now in tick..min(tick + step, ticks.to) { most = max(most, machine.unconfirmed(now)) }

    path.add("V-{px(scale.height(most))}H{px(frame.left(tick + step))}")
  }

  path + "V0z"
}
