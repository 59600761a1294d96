// A patch is a stretch of a match. A rewind belongs to the patch that has the tick it goes back to,
// since that's the one end of it that input delay doesn't move.
import ./heat { is_replayed, running_totals }
import ./rewinds { Rewind }
import ./span { Span }

pub fn in_patch(rewinds: [Rewind], patch: Span) -> List<Rewind> {
  // Two machines may make the same rewind, and then both count.
  claim every rewind: Rewind {
    result.count(other => other == rewind)
      == if patch.from <= rewind.to < patch.to {
        rewinds.count(other => other == rewind)
      } else {
        0
      }
  }

  rewinds.filter(rewind => patch.has(rewind.to))
}

// A rewind may replay some of a patch without belonging to it.
pub fn replays_some_of(rewinds: [Rewind], patch: Span) -> Bool {
  claim result == any tick in patch.from..patch.to { is_replayed(rewinds, tick) }

  prove every rewind in rewinds {
    if rewind.at > max(rewind.to, patch.from) { is_replayed(rewinds, max(rewind.to, patch.from)) }
  }

  rewinds.any(rewind => rewind.to < patch.to and rewind.at > patch.from)
}

// How many ticks are replayed by the rewinds that go back into the `size` ticks from `start`.
spec fn roughness(rewinds: [Rewind], start: Int, size: Int) -> Int {
  claim result >= 0

  rewinds.sum(rewind => if start <= rewind.to < start + size { rewind.at - rewind.to } else { 0 })
}

spec fn is_clear_of(patches: [Span], start: Int, size: Int) -> Bool {
  every patch in patches { start + size <= patch.from or patch.to <= start }
}

// Whether no patch of the same size that's clear of those `taken` is rougher than this one.
spec fn is_roughest_left(patch: Span, taken: [Span], rewinds: [Rewind], length: Int) -> Bool {
  size = patch.to - patch.from
  is_clear_of(taken, patch.from, size) and every start in 0..=length - size {
    if is_clear_of(taken, start, size) {
      roughness(rewinds, start, size) <= roughness(rewinds, patch.from, size)
    }
  }
}

// Up to `most` patches of `size` ticks. Each is the one with the most replaying that doesn't
// overlap those before it.
pub fn rough_patches(rewinds: [Rewind], length: Size, size: Size, most: Size) -> List<Span> {
  require 1 <= size <= length
  require rewinds.all(rewind => rewind.to < length)
  claim every patch in result {
    patch.to == patch.from + size
      and patch.to <= length
      and roughness(rewinds, patch.from, size) > 0
  }

  claim every i, patch in result { is_roughest_left(patch, result[..i], rewinds, length) }

  // It stops short only if all the patches that are left are calm.
  claim result.size <= most
  claim result.size == most or every start in 0..=length - size {
    if is_clear_of(result, start, size) { roughness(rewinds, start, size) == 0 }
  }

  // With no patches, the page says that no machine ever had to rewind.
  claim if most > 0 { result.is_empty() == rewinds.is_empty() }

  prove if rewinds.first() is some(first) {
    roughness(rewinds, min(first.to, length - size), size) > 0
  }

  var scores = replayed_by_start(rewinds, length, size)
  var found = List<Span>()
  while found.size < most and scores.max() is some(top) and top > 0 {
    invariant every start, score in scores {
      score == if is_clear_of(found, start, size) { roughness(rewinds, start, size) } else { 0 }
    }

    invariant every i, patch in found { is_roughest_left(patch, found[..i], rewinds, length) }

    from = scores.find(top) else panic("the largest score is in the list")
    found.push(Span { from, to: from + size })
    rule_out(edit scores, from, size)
  }

  found
}

// Zeroes the score of each patch that overlaps the one at `from`.
fn rule_out(edit scores: List<Int>, from: Size, size: Size) {
  claim scores.size == old scores.size
  claim every start, score in scores {
    score == if from - size < start < from + size { 0 } else { (old scores)[start] }
  }

  for start in max(from - size + 1, 0)..min(from + size, scores.size) { scores[start] = 0 }
}

// For each tick at which a patch could start, how many ticks its rewinds would replay.
fn replayed_by_start(rewinds: [Rewind], length: Size, size: Size) -> List<Int> {
  require 1 <= size <= length
  claim result.size == length - size + 1
  claim every start, score in result { score == roughness(rewinds, start, size) }

  var depths = List.filled(length + 1, 0)
  for rewind in rewinds { depths[rewind.to + 1] += rewind.depth() }

  before = running_totals(depths)
  List.filled_by(length - size + 1, start => before[start + size] - before[start])
}
