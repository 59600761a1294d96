// The ticks in `from..to`, of which there's at least one.
pub data Span { from: Size, to: Size } where from < to

pub fn Span.size(self) -> Int { @to - @from }

pub fn Span.has(self, tick: Int) -> Bool { @from <= tick < @to }
