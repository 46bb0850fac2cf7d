// What one label or one owner was paired with over time. That other side is called its partner.
//
// Names here and in side.stet are internal, since each importer of the package would have to prove
// the `proved require` of a pub function again.

import ./span { Span }

internal data Stint<Partner> { partner: Partner, span: Span }

internal type History<Partner: Key + Copy + Owned> {
  internal readonly stints: List<Stint<Partner>>,
}
  claim is_in_order(@stints)

internal spec fn is_in_order<Partner: Equal>(stints: [Stint<Partner>]) -> Bool {
  every j in 0..stints.size {
    every i in 0..j { precedes(stints[i], stints[j]) }
  }
}

// Stints never overlap, and those with the same partner don't even touch.
internal spec fn precedes<Partner: Equal>(earlier: Stint<Partner>, later: Stint<Partner>) -> Bool {
  earlier.span.last < later.span.first
    and (earlier.partner != later.partner or earlier.span.last + 1 < later.span.first)
}

internal spec fn History.has(self, partner: Partner, tick: Int) -> Bool {
  any stint in @stints {
    stint.partner == partner and stint.span.first <= tick <= stint.span.last
  }
}

// Whether a partner's stint covers a span, and ends with it.
internal spec fn History.has_tail(self, partner: Partner, span: Span) -> Bool {
  (every tick: Int {
    if span.has(tick) { @has(partner, tick) }
  }) and not @has(partner, span.last + 1)
}

internal fn History.new() -> History<Partner> { History { stints: [] } }

// Returns the stints that overlap a span, oldest first.
internal fn History.during(self, span: Span) -> [Stint<Partner>] {
  claim every stint in result { @stints.has(stint) and stint.span.overlaps(span) }
  claim every stint in @stints {
    if stint.span.overlaps(span) { result.has(stint) }
  }

  claim is_in_order(result)

  (from, to) = @locate(span)
  @stints[from..to]
}

// Returns the range of positions whose stints overlap a span. If it's empty, it says where a stint
// with that span belongs.
fn History.locate(self, span: Span) -> (Int, Int) {
  claim 0 <= result.0 <= result.1 <= @stints.size
  claim every i, stint in @stints { (i < result.0) == (stint.span.last < span.first) }
  claim every i, stint in @stints { (i < result.1) == (stint.span.first <= span.last) }

  from = @stints.partition_point(stint => stint.span.last < span.first)
  count = @stints[from..].partition_point(stint => stint.span.first <= span.last)
  (from, from + count)
}

// Fills a vacant span, and joins it to any stint of the same partner that it touches.
internal fn History.add(edit self, partner: Partner, span: Span) {
  proved require every other: Partner, tick: Int { not (@has(other, tick) and span.has(tick)) }
  claim every other: Partner, tick: Int {
    @has(other, tick) == ((old self).has(other, tick) or other == partner and span.has(tick))
  }

  prove every stint in @stints {
    if stint.span.overlaps(span) { @has(stint.partner, max(stint.span.first, span.first)) }
  }

  (at, _) = @locate(span)
  joins_previous =
    at > 0 and @stints[at - 1].partner == partner and @stints[at - 1].span.runs_into(span)
  joins_next =
    at < @stints.size and @stints[at].partner == partner and span.runs_into(@stints[at].span)

  if joins_previous and joins_next {
    next = @stints.remove(at)
    @stints[at - 1].span.last = next.span.last
  } else if joins_previous {
    @stints[at - 1].span.last = span.last
  } else if joins_next {
    @stints[at].span.first = span.first
  } else {
    @stints.insert(at, Stint { partner, span })
  }
}

// Returns what's left of the stint that covers a tick, from that tick on.
internal fn History.tail_from(self, first: Int) -> Stint<Partner>? {
  claim if result is some(tail) {
    tail.span.first == first and @has_tail(tail.partner, tail.span)
  } else {
    every partner: Partner { not @has(partner, first) }
  }

  stint = try @during(Span { first, last: first }).first()
  Stint { partner: stint.partner, span: try stint.span.with_first(first) }
}

// Removes the end of a stint, which may be all of it.
internal fn History.remove_tail(edit self, partner: Partner, span: Span) {
  proved require @has_tail(partner, span)
  claim every other: Partner, tick: Int {
    @has(other, tick) == ((old self).has(other, tick) and not (other == partner and span.has(tick)))
  }

  (from, to) = @locate(span)
  prove @has(partner, span.first)
  prove not @has(partner, @stints[from].span.last + 1)
  if from < to and @stints[from].span.first < span.first {
    @stints[from].span.last = span.first - 1
  } else {
    @stints.remove_range(from, to)
  }
}
