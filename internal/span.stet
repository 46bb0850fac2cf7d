// A run of ticks that includes both of its ends. One that goes on forever has the last tick that
// there is, so it needs no case of its own.
pub data Span { first: Int, last: Int } where first <= last

pub fn Span.has(self, tick: Int) -> Bool { @first <= tick <= @last }

pub fn Span.overlaps(self, other: Span) -> Bool { @first <= other.last and other.first <= @last }
