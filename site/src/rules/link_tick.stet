// One tick of one link, such as an input that never arrives, or the last before a link's lines
// stop. `from` and `to` are players, who are numbered in the order of their names.
pub data LinkTick { tick: Int, from: Size, to: Size }

// Ties go by sender, and then by machine.
pub spec fn comes_no_later(a: LinkTick, b: LinkTick) -> Bool {
  if a.tick != b.tick { return a.tick < b.tick }
  if a.from != b.from { a.from < b.from } else { a.to <= b.to }
}

pub fn earliest(found: [LinkTick]) -> LinkTick? {
  claim (result is none) == found.is_empty()
  claim if result is some(first) {
    found.has(first) and every other in found { comes_no_later(first, other) }
  }

  found.min_by(it => (it.tick, it.from, it.to))
}
