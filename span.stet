// A run of ticks that includes both of its ends. One that goes on forever has the last tick that
// there is, so it needs no case of its own.
internal data Span { first: Int, last: Int } where first <= last

internal fn Span.has(self, tick: Int) -> Bool { @first <= tick <= @last }

internal fn Span.overlaps(self, other: Span) -> Bool {
  @first <= other.last and other.first <= @last
}

internal spec fn Span.is_near(self, tick: Int, margin: Int) -> Bool {
  @first - margin <= tick <= @last + margin
}

// Whether a whole rest fits between the end of this span and the start of another.
internal fn Span.rests_before(self, next: Span, rest: Int) -> Bool {
  i128(next.first) - @last > rest
}

// Whether another span starts on the very tick after this one ends.
internal fn Span.runs_into(self, next: Span) -> Bool {
  // Safeguard (test/check_source.sh): the first test shows that the sum fits.
  @last < next.first and @last + 1 == next.first
}

// Returns all the ticks that are within a margin of this span. There are none beyond Int's range,
// so stopping there loses nothing.
internal fn Span.widened(self, margin: Int) -> Span {
  require margin >= 0

  Span { first: @first.saturating_sub(margin), last: @last.saturating_add(margin) }
}

// Moves the span's start, or returns none if that would leave nothing.
internal fn Span.with_first(self, first: Int) -> Span? {
  if first <= @last { Span { first, last: @last } } else { none }
}
