// The labels that the map can give out by itself, and which of them to give.

part of tenure

// Adds a label to the end of the stock, unless it's already there.
pub fn TenureMap.add_to_stock(edit self, label: Label) {
  spec before = (old self).stock()

  claim @stock() == if before.has(label) { before } else { before + [label] }
  claim @has_same_pairings(old self)

  @stocked.add(label)
}

// Returns the stocked labels in the order that they were added, whether or not they're free.
pub fn TenureMap.stock(self) -> List<Label> {
  claim result.all_distinct(label => label)

  @stocked.keys()
}

// Returns the stocked labels that `pair` would give an owner from `start` until `end`, or for good.
// The order goes by each one's last pairing before `start`. The owner's own come first, latest end
// first, then those with no such pairing, and then the rest, earliest end first. Ties are in the
// stock's order. It's refused if the period is empty, or the owner has a label during it.
pub fn TenureMap.free_labels(self, owner: Owner, start: Time, end: Time? = none) -> List<Label>
    fails Refusal<Label, Owner, Time> {
  spec first = start.tick()
  spec last = last_tick(end)

  claim succeeds == @needs_label(owner, first, last)
  claim if fails refusal { @stops_listing(refusal, owner, first, last) }
  claim if succeeds {
    every label: Label {
      result.has(label) == (@stock().has(label) and @accepts(label, owner, first, last))
    }
  }

  claim if succeeds {
    result.all_distinct(label => label) and @is_ranked(result, owner, first)
  }

  span = span_until(start.tick(), end) else fail :empty_period
  @check_owner(owner, span)
  @free_during(owner, span)
}

// Pairs an owner with the first of `free_labels`, and returns it. It's refused as that list is, or
// as `:none_free` if the list is empty.
pub fn TenureMap.issue(edit self, owner: Owner, start: Time, end: Time? = none) -> Label
    fails Refusal<Label, Owner, Time> {
  spec first = start.tick()
  spec last = last_tick(end)

  claim if fails { identical(self, old self) }
  claim if fails refusal {
    if (old self).needs_label(owner, first, last) {
      (old self).has_none_free(refusal, owner, first, last)
    } else {
      (old self).stops_listing(refusal, owner, first, last)
    }
  }

  // Nobody is turned away while the stock has a label that they could have had by hand.
  claim succeeds
    == any label in (old self).stock() { (old self).accepts(label, owner, first, last) }

  claim if succeeds { (old self).is_first_free(result, owner, first, last) }
  claim if succeeds {
    every any_label: Label, any_owner: Owner, tick: Int {
      spec is_received = any_label == result and any_owner == owner and first <= tick <= last
      @pairs(any_label, any_owner, tick)
        == ((old self).pairs(any_label, any_owner, tick) or is_received)
    }
  }

  span = span_until(start.tick(), end) else fail :empty_period
  @check_owner(owner, span)
  label = @first_free(owner, span)
  @record(label, owner, span)
  label
}

// Retires a lost label at a time, and issues its owner another from that very time to the end that
// they had. Returns the new label. If either half is refused, neither is made.
pub fn TenureMap.replace(edit self, label: Label, at: Time) -> Label
    fails Refusal<Label, Owner, Time> {
  spec given_up = (old self).remainder(label, at)

  claim if fails { identical(self, old self) }
  claim if fails refusal { (old self).stops_replacing(refusal, label, at) }
  claim if succeeds {
    given_up is some((owner, last)) and (old self).is_first_free(result, owner, at.tick(), last)
  }

  claim if succeeds { @has_retired(old self, label, at) }

  // The owner is never left without a label, or with the one that they lost.
  claim if succeeds {
    result != label and every owner: Owner, tick: Int {
      if (old self).keeps(label, owner, at.tick(), tick) { @pairs(result, owner, tick) }
    }
  }

  claim if succeeds {
    every any_label: Label, owner: Owner, tick: Int {
      spec had_it = (old self).keeps(label, owner, at.tick(), tick)
      @pairs(any_label, owner, tick)
        == ((old self).pairs(any_label, owner, tick) and not (any_label == label and had_it)
          or any_label == result and had_it)
    }
  }

  tail = @check_held(label, at.tick())
  @check_retiring(label, at.tick())

  // The choice can come before any edit. The lost label is still held, so it can't be chosen, and
  // its owner has no other.
  replacement = @first_free(tail.partner, tail.span)

  prove @pairs(label, tail.partner, at.tick())
  prove replacement != label
  @retire(label, at)
  prove @ends_in_time(Request {
    label: replacement,
    owner: tail.partner,
    first: at.tick(),
    last: tail.span.last,
  })

  prove @needs_label(tail.partner, at.tick(), tail.span.last)
  prove @is_free(replacement, tail.partner, at.tick(), tail.span.last)
  @record(replacement, tail.partner, tail.span)
  replacement
}

// Fails if an owner has a label during a span.
fn TenureMap.check_owner(self, owner: Owner, span: Span) fails Refusal<Label, Owner, Time> {
  claim succeeds == @needs_label(owner, span.first, span.last)
  claim if fails refusal { @stops_listing(refusal, owner, span.first, span.last) }

  if @owners.during(owner, span).first() is some(stint) {
    prove @pairs(stint.partner, owner, max(stint.span.first, span.first))
    fail :owner_taken(pairing_of(stint.partner, owner, stint.span))
  }
}

// Returns the label to issue, or fails with the earliest start that would get one.
fn TenureMap.first_free(self, owner: Owner, span: Span) -> Label fails Refusal<Label, Owner, Time> {
  claim if succeeds { @is_first_free(result, owner, span.first, span.last) }
  claim if fails refusal { @has_none_free(refusal, owner, span.first, span.last) }

  if @free_during(owner, span).first() is some(label) { return label }
  start = @earliest_start(owner, span.last) else fail :none_free(none)
  prove @opens_at(start, owner, span.first, span.last)

  // There's no such time if every rest would run past the last one that there is.
  fail :none_free(checked_from_tick<Time>(start))
}

// Returns the first tick from which any stocked label is free for an owner through `last`.
fn TenureMap.earliest_start(self, owner: Owner, last: Int) -> Int? {
  claim if result is some(start) {
    any label: Label { @offers(label, owner, start, last) }
  }

  claim every label: Label, first: Int {
    if Int.min_value() <= first and @offers(label, owner, first, last) {
      result is some(start) and start <= first
    }
  }

  @stock().filter_map(label => @free_from(label, owner, last)).min()
}

// Returns the free labels in order, without asking whether the owner already has one.
fn TenureMap.free_during(self, owner: Owner, span: Span) -> List<Label> {
  claim every label: Label {
    result.has(label) == @offers(label, owner, span.first, span.last)
  }

  claim result.all_distinct(label => label) and @is_ranked(result, owner, span.first)

  var free = @stock().filter(label => {
    @free_from(label, owner, span.last) is some(first) and first <= span.first
  })

  free.sort_by(label => @rank(label, owner, span.first))
  free
}

// Returns the first tick from which a label is free for an owner through `last`, if there is one.
// It's then free from each later tick too, so only the stints on either side of `last` matter.
fn TenureMap.free_from(self, label: Label, owner: Owner, last: Int) -> Int? {
  claim if result is some(from) { from <= last and @is_free(label, owner, from, last) }
  claim every first: Int {
    if Int.min_value() <= first <= last and @is_free(label, owner, first, last) {
      result is some(from) and from <= first
    }
  }

  if @is_retired(label, last) { return none }
  if @labels.first_after(label, last) is some(later) and later.partner != owner {
    prove @pairs(label, later.partner, later.span.first)
    if later.span.first <= last.saturating_add(@rest_ticks) { return none }
  }

  // Any other owner is a whole rest period beyond this owner's own stint.
  prove every holder: Owner, tick: Int {
    if @pairs(label, holder, tick) and holder != owner and last < tick <= last + @rest_ticks {
      @pairs(label, holder, last)
    }
  } by {
    if @labels.first_after(label, last) is some(later) {
      prove @pairs(label, later.partner, later.span.first)
      owners_stay_apart(self, label, later.partner, later.span.first, holder, tick)
    }
  }

  earlier = @labels.last_started_by(label, last) else return Int.min_value()
  prove @pairs(label, earlier.partner, min(earlier.span.last, last))
  prove every holder: Owner, tick: Int {
    if @pairs(label, holder, tick) and tick <= last {
      tick <= earlier.span.last
        and (holder == earlier.partner or tick + @rest_ticks < earlier.span.last)
    }
  } by {
    owners_stay_apart(self, label, holder, tick, earlier.partner, earlier.span.last)
  }

  rest = if earlier.partner == owner { 0 } else { @rest_ticks }
  busy_through = try earlier.span.last.checked_add(rest)
  if busy_through < last { busy_through + 1 } else { none }
}

// The free labels are in three groups, by who last had each. The lowest is issued first.
const own_group = 1
const unused_group = 2
const others_group = 3

// Returns what a label that's free at a tick is sorted by: its group, and then its place in that.
// A tick's negative may not fit an Int.
fn TenureMap.rank(self, label: Label, owner: Owner, tick: Int) -> (Int, i128) {
  previous = @labels.last_started_by(label, tick) else return (unused_group, 0)
  last = i128(previous.span.last)
  if previous.partner == owner { (own_group, -last) } else { (others_group, last) }
}
