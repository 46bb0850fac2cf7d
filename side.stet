// One direction of the map: a history for each label, or a history for each owner.

import ./history { History, Stint, is_in_order }
import ./span { Span }

internal type Side<Name: Key + Copy + Owned, Partner: Key + Copy + Owned> {
  histories: Map<Name, History<Partner>>,
}

internal spec fn Side.has(self, name: Name, partner: Partner, tick: Int) -> Bool {
  opaque
  @histories.get(name) is some(history) and history.has(partner, tick)
}

// The same as `History.has_tail`, for one name.
//
// Safeguard (test/release_with_claim.sh): this goes over a range, and not `every tick: Int`.
internal spec fn Side.has_tail(self, name: Name, partner: Partner, span: Span) -> Bool {
  (every tick in span.first..=span.last { @has(name, partner, tick) })
    and not @has(name, partner, span.last + 1)
}

// Whether a name has a stint's partner for all of its span, and not a tick more either way.
internal spec fn Side.has_stint(self, name: Name, stint: Stint<Partner>) -> Bool {
  @has_tail(name, stint.partner, stint.span) and not @has(name, stint.partner, stint.span.first - 1)
}

// Whether this has all that it had before, and a name's partner for a span, and no more.
internal spec fn Side.has_added(
  self,
  before: Side<Name, Partner>,
  name: Name,
  partner: Partner,
  span: Span,
) -> Bool {
  every other_name: Name, other: Partner, tick: Int {
    @has(other_name, other, tick)
      == (before.has(other_name, other, tick)
        or other_name == name and other == partner and span.has(tick))
  }
}

internal spec fn Side.history_of(self, name: Name) -> History<Partner> {
  claim every partner: Partner, tick: Int { result.has(partner, tick) == @has(name, partner, tick) }

  @histories.get(name) else History.new()
}

internal fn Side.new() -> Side<Name, Partner> { Side { histories: Map() } }

internal fn Side.names(self) -> List<Name> {
  claim result.all_distinct(name => name)
  claim every name: Name, partner: Partner, tick: Int {
    if @has(name, partner, tick) { result.has(name) }
  }

  @histories.keys()
}

// Returns all of a name's stints, oldest first.
internal fn Side.stints(self, name: Name) -> [Stint<Partner>] {
  claim is_in_order(result)
  claim every stint in result { @has_stint(name, stint) }
  claim every partner: Partner, tick: Int {
    if @has(name, partner, tick) {
      any stint in result { stint.partner == partner and stint.span.has(tick) }
    }
  }

  history = @histories.get(name) else return []
  history.stints
}

// Returns the stints that overlap a span, oldest first.
internal fn Side.during(self, name: Name, span: Span) -> [Stint<Partner>] {
  claim is_in_order(result)
  claim every stint in result { @has_stint(name, stint) and stint.span.overlaps(span) }
  claim every partner: Partner, tick: Int {
    if span.has(tick) and @has(name, partner, tick) {
      any stint in result { stint.partner == partner and stint.span.has(tick) }
    }
  }

  history = @histories.get(name) else return []
  history.during(span)
}

internal fn Side.is_vacant(self, name: Name, span: Span) -> Bool {
  claim result
    == every partner: Partner, tick: Int { not (span.has(tick) and @has(name, partner, tick)) }

  stint = @during(name, span).first() else return true
  prove @has(name, stint.partner, max(stint.span.first, span.first))
  false
}

internal fn Side.stint_at(self, name: Name, tick: Int) -> read Stint<Partner>? {
  claim every partner: Partner { @has(name, partner, tick) == (result?.partner == partner) }
  claim if result is some(stint) { @has_stint(name, stint) and stint.span.has(tick) }

  @during(name, Span { first: tick, last: tick }).first()
}

// Returns the latest stint that starts at or before a tick.
internal fn Side.last_started_by(self, name: Name, tick: Int) -> read Stint<Partner>? {
  claim if result is some(stint) { @has_stint(name, stint) and stint.span.first <= tick }
  claim every partner: Partner, earlier: Int {
    if earlier <= tick and @has(name, partner, earlier) {
      result is some(stint) and earlier <= stint.span.last
    }
  }

  stints = @stints(name)
  stints[..stints.partition_point(stint => stint.span.first <= tick)].last()
}

// Returns the earliest stint that starts after a tick.
internal fn Side.first_after(self, name: Name, tick: Int) -> read Stint<Partner>? {
  claim if result is some(stint) { @has_stint(name, stint) and tick < stint.span.first }

  // Up to there, the name only has what's left of the stint that it had at that tick.
  claim every partner: Partner, later: Int {
    if tick < later and @has(name, partner, later) {
      result is some(stint) and stint.span.first <= later
        or @tail_from(name, tick) is some(tail) and tail.partner == partner and tail.span.has(later)
    }
  }

  stints = @stints(name)
  stints.get(stints.partition_point(stint => stint.span.first <= tick))
}

// Returns each partner once, in the order that they first appear in the span.
internal fn Side.partners_during(self, name: Name, span: Span) -> List<Partner> {
  claim every partner in result {
    any tick: Int { span.has(tick) and @has(name, partner, tick) }
  }

  claim every partner: Partner, tick: Int {
    if span.has(tick) and @has(name, partner, tick) { result.has(partner) }
  }

  claim every j in 0..result.size {
    every i in 0..j { result[i] != result[j] }
  }

  stints = @during(name, span)
  prove every stint in stints {
    spec tick = max(stint.span.first, span.first)
    span.has(tick) and @has(name, stint.partner, tick)
  }

  Set.of(stints.map(stint => stint.partner)).keys()
}

// The same as `History.add`, for one name.
internal fn Side.add(edit self, name: Name, partner: Partner, span: Span, rest: Int) -> Bool {
  spec before = (old self).history_of(name)

  claim if result { @has_added(old self, name, partner, span) } else { identical(self, old self) }
  claim if result {
    before.keeps_partners_apart(partner, span, rest)
  } else {
    before.has_obstacle(partner, span, rest)
  }

  @histories.get_or_insert(name, History.new()).add(partner, span, rest)
}

// Returns a tail: what's left of the stint that covers a tick, from that tick on.
internal fn Side.tail_from(self, name: Name, first: Int) -> Stint<Partner>? {
  claim if result is some(tail) {
    tail.span.first == first and @has_tail(name, tail.partner, tail.span)
  } else {
    every partner: Partner { not @has(name, partner, first) }
  }

  stint = try @stint_at(name, first)

  // Safeguard (test/check_source.sh): `with_first` is never none here, but it needs no guard.
  Stint { partner: stint.partner, span: try stint.span.with_first(first) }
}

// The same as `History.remove_tail`, for one name.
internal fn Side.remove_tail(edit self, name: Name, partner: Partner, span: Span) -> Bool {
  claim result == (old self).has_tail(name, partner, span)
  claim every other_name: Name, other: Partner, tick: Int {
    @has(other_name, other, tick)
      == ((old self).has(other_name, other, tick)
        and not (result and other_name == name and other == partner and span.has(tick)))
  }

  edit history = @histories.get(name) else return false
  if not history.remove_tail(partner, span) { return false }
  if history.stints.is_empty() { @histories.swap_remove(name) }
  true
}
