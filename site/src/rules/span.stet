// The ticks in `from..to`, of which there's at least one.
pub data Span { from: Size, to: Size } where from < to

pub fn Span.size(self) -> Int { @to - @from }

pub fn Span.has(self, tick: Int) -> Bool { @from <= tick < @to }

// Both ticks and those between them, whichever comes first.
pub fn Span.between(a: Size, b: Size) -> Span { Span { from: min(a, b), to: max(a, b) + 1 } }

// `size` ticks of a match, with `tick` as near to their middle as the match's ends allow.
pub fn Span.around(tick: Size, size: Size, length: Size) -> Span {
  require tick < length and 1 <= size <= length
  claim result.has(tick) and result.size() == size and result.to <= length

  from = (tick - size / 2).clamp(0, length - size)
  Span { from, to: from + size }
}
