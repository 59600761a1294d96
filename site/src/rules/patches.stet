// A patch is a stretch of a match. A rewind belongs to the patch that has the tick it goes back to,
// since that's the one end of it that input delay doesn't move.
import ./heat { running_totals }
import ./rewinds { Rewind }
import ./span { Span }

pub fn in_patch(rewinds: [Rewind], patch: Span) -> List<Rewind> {
  rewinds.filter(rewind => patch.has(rewind.to))
}

// Up to `most` patches of `size` ticks. Each is the one with the most replaying that doesn't
// overlap those before it.
pub fn rough_patches(rewinds: [Rewind], length: Size, size: Size, most: Size) -> List<Span> {
  require 1 <= size <= length

  var scores = replayed_by_start(rewinds, length, size)
  var found = List<Span>()
  while found.size < most and scores.max() is some(top) and top > 0 {
    from = scores.find(top) else panic("the largest score is in the list")
    found.push(Span { from, to: from + size })
    for start in max(from - size + 1, 0)..min(from + size, scores.size) { scores[start] = 0 }
  }

  found
}

// For each tick at which a patch could start, how many ticks its rewinds would replay.
fn replayed_by_start(rewinds: [Rewind], length: Size, size: Size) -> List<Int> {
  var depths = List.filled(length + 1, 0)
  for rewind in rewinds { depths[rewind.to + 1] += rewind.depth() }

  before = running_totals(depths)
  List.filled_by(length - size + 1, start => before[start + size] - before[start])
}
