// What one label or one owner was paired with over time. That other side is called its partner.

import ./span { Span }

internal data Stint<Partner> { partner: Partner, span: Span }

internal type History<Partner: Key + Copy + Owned> {
  internal readonly stints: List<Stint<Partner>>,
}
  claim is_in_order(@stints)

internal spec fn is_in_order<Partner: Equal>(stints: [Stint<Partner>]) -> Bool {
  every j in 0..stints.size {
    every i in 0..j { precedes(stints[i], stints[j]) }
  }
}

// Stints never overlap, and those with the same partner don't even touch.
internal spec fn precedes<Partner: Equal>(earlier: Stint<Partner>, later: Stint<Partner>) -> Bool {
  earlier.span.last < later.span.first
    and (earlier.partner != later.partner or earlier.span.last + 1 < later.span.first)
}

internal spec fn History.has(self, partner: Partner, tick: Int) -> Bool {
  any stint in @stints {
    stint.partner == partner and stint.span.first <= tick <= stint.span.last
  }
}

// Whether a span is a tail: a partner's stint covers it, and ends with it.
//
// Safeguard (test/release_with_claim.sh): this goes over a range, and not `every tick: Int`.
internal spec fn History.has_tail(self, partner: Partner, span: Span) -> Bool {
  (every tick in span.first..=span.last { @has(partner, tick) })
    and not @has(partner, span.last + 1)
}

// Whether this has all that it had before, and a partner for a span, and no more.
internal spec fn History.has_added(
  self,
  before: History<Partner>,
  partner: Partner,
  span: Span,
) -> Bool {
  every other: Partner, tick: Int {
    @has(other, tick) == (before.has(other, tick) or other == partner and span.has(tick))
  }
}

// Whether a span isn't vacant, or is within a rest of a partner other than this one.
internal spec fn History.has_obstacle(self, partner: Partner, span: Span, rest: Int) -> Bool {
  any other: Partner, tick: Int {
    @has(other, tick) and (span.has(tick) or other != partner and span.is_near(tick, rest))
  }
}

// Whether a span is vacant, and any other partner within a rest of it is that near this one
// already.
internal spec fn History.keeps_partners_apart(
  self,
  partner: Partner,
  span: Span,
  rest: Int,
) -> Bool {
  every other: Partner, tick: Int {
    if @has(other, tick) {
      not span.has(tick)
        and (other == partner
          or not span.is_near(tick, rest)
          or any own: Int { @has(partner, own) and tick - rest <= own <= tick + rest })
    }
  }
}

internal fn History.new() -> History<Partner> { History { stints: [] } }

// Returns the stints that overlap a span, oldest first.
internal fn History.during(self, span: Span) -> [Stint<Partner>] {
  claim every stint in result { @stints.has(stint) and stint.span.overlaps(span) }
  claim every stint in @stints {
    if stint.span.overlaps(span) { result.has(stint) }
  }

  claim is_in_order(result)

  (from, to) = @locate(span)
  @stints[from..to]
}

// Returns the range of positions whose stints overlap a span. If it's empty, it says where a stint
// with that span belongs.
fn History.locate(self, span: Span) -> (Int, Int) {
  claim 0 <= result.0 <= result.1 <= @stints.size
  claim every i, stint in @stints { (i < result.0) == (stint.span.last < span.first) }
  claim every i, stint in @stints { (i < result.1) == (stint.span.first <= span.last) }

  // Safeguard (test/check_source.sh): counting on from `from` puts the two in order with no claim.
  from = @stints.partition_point(stint => stint.span.last < span.first)
  count = @stints[from..].partition_point(stint => stint.span.first <= span.last)
  (from, from + count)
}

// Fills a span, and joins it to any stint of the same partner that it touches. Returns false, and
// changes nothing, if there's no room for it.
//
// Safeguard (test/release_with_claim.sh): this and `remove_tail` decline on behalf of edits.stet.
internal fn History.add(edit self, partner: Partner, span: Span, rest: Int) -> Bool {
  claim if result { @has_added(old self, partner, span) } else { identical(self, old self) }
  claim if result {
    (old self).keeps_partners_apart(partner, span, rest)
  } else {
    (old self).has_obstacle(partner, span, rest)
  }

  prove every stint in @stints {
    @has(stint.partner, stint.span.first) and @has(stint.partner, stint.span.last)
  }

  at = @vacancy_for(partner, span, rest) else return false
  insert_and_join(edit @stints, at, partner, span)
  true
}

// Returns the position where a new stint belongs, or none if its span isn't vacant or a neighbor of
// another partner is within a rest of it.
fn History.vacancy_for(self, partner: Partner, span: Span, rest: Int) -> Int? {
  (at, to) = @locate(span)
  if at < to {
    prove @has(@stints[at].partner, max(@stints[at].span.first, span.first))
    return none
  }

  if at > 0
      and @stints[at - 1].partner != partner
      and not @stints[at - 1].span.rests_before(span, rest) {
    return none
  }

  if at < @stints.size
      and @stints[at].partner != partner
      and not span.rests_before(@stints[at].span, rest) {
    return none
  }

  at
}

// Puts a stint at a position, or makes it part of those of the same partner that it touches there.
fn insert_and_join<Partner: Equal + Copy + Owned>(
  edit stints: List<Stint<Partner>>,
  at: Int,
  partner: Partner,
  span: Span,
) {
  require 0 <= at <= stints.size

  joins_previous =
    at > 0 and stints[at - 1].partner == partner and stints[at - 1].span.runs_into(span)
  joins_next =
    at < stints.size and stints[at].partner == partner and span.runs_into(stints[at].span)

  if joins_previous and joins_next {
    next = stints.remove(at)
    stints[at - 1].span.last = next.span.last
  } else if joins_previous {
    stints[at - 1].span.last = span.last
  } else if joins_next {
    stints[at].span.first = span.first
  } else {
    stints.insert(at, Stint { partner, span })
  }
}

// Removes a tail, which may be all of its stint. Returns false, and changes nothing, if the span
// isn't a tail of this partner's.
internal fn History.remove_tail(edit self, partner: Partner, span: Span) -> Bool {
  claim result == (old self).has_tail(partner, span)
  claim every other: Partner, tick: Int {
    @has(other, tick)
      == ((old self).has(other, tick) and not (result and other == partner and span.has(tick)))
  }

  (from, to) = @locate(span)
  if from == to { return false }
  stint = @stints[from]
  if stint.partner != partner or span.first < stint.span.first or span.last != stint.span.last {
    return false
  }

  if stint.span.first < span.first {
    @stints[from].span.last = span.first - 1
  } else {
    _ = @stints.remove(from)
  }

  true
}
