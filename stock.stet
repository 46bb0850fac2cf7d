// The labels that the map can give out by itself, and which of them to give.

part of tenure

// Adds a label to the end of the stock, unless it's already there.
pub fn TenureMap.add_to_stock(edit self, label: Label) {
  spec before = (old self).stock()

  claim @stock() == if before.has(label) { before } else { before + [label] }
  claim every any_label: Label, owner: Owner, tick: Int {
    @pairs(any_label, owner, tick) == (old self).pairs(any_label, owner, tick)
  }

  @stocked.add(label)
}

// Returns the stocked labels in the order that they were added, whether or not they're free.
pub fn TenureMap.stock(self) -> List<Label> {
  claim result.all_distinct(label => label)

  @stocked.keys()
}

// Returns the stocked labels that `pair` would give an owner from `start` until `end`, or for good.
// The order goes by each one's last pairing before `start`. The owner's own come first, latest end
// first, then those with no such pairing, and then the rest, earliest end first. Ties are in the
// stock's order. It's refused if the period is empty, or the owner has a label during it.
pub fn TenureMap.free_labels(self, owner: Owner, start: Time, end: Time? = none) -> List<Label>
    fails Refusal<Label, Owner, Time> {
  span = span_until(start.tick(), end) else fail :empty_period
  @check_owner(owner, span)
  @free_during(owner, span)
}

// Pairs an owner with the first of `free_labels`, and returns it. It's refused as that list is, or
// as `:none_free` if the list is empty.
pub fn TenureMap.issue(edit self, owner: Owner, start: Time, end: Time? = none) -> Label
    fails Refusal<Label, Owner, Time> {
  span = span_until(start.tick(), end) else fail :empty_period
  @check_owner(owner, span)
  label = @first_free(owner, span)
  @record(label, owner, span)
  label
}

// Retires a lost label at a time, and issues its owner another from that very time to the end that
// they had. Returns the new label. If either half is refused, neither is made.
pub fn TenureMap.replace(edit self, label: Label, at: Time) -> Label
    fails Refusal<Label, Owner, Time> {
  tail = @tail_from(label, at.tick())
  @check_retiring(label, at.tick())

  // The choice can come before any edit. The lost label is still held, so it can't be chosen, and
  // its owner has no other.
  replacement = @first_free(tail.partner, tail.span)

  @retire(label, at)
  @record(replacement, tail.partner, tail.span)
  replacement
}

// Fails if an owner has a label during a span.
fn TenureMap.check_owner(self, owner: Owner, span: Span) fails Refusal<Label, Owner, Time> {
  if @owners.during(owner, span).first() is some(stint) {
    fail :owner_taken(pairing_of(stint.partner, owner, stint.span))
  }
}

// Returns the label to issue, or fails with the earliest start that would get one.
fn TenureMap.first_free(self, owner: Owner, span: Span) -> Label fails Refusal<Label, Owner, Time> {
  @free_during(owner, span).first() else fail :none_free(@earliest_start(owner, span.last))
}

// Returns the first time from which any stocked label is free for an owner through `last`. There's
// none if every rest would run past the last time that there is.
fn TenureMap.earliest_start(self, owner: Owner, last: Int) -> Time? {
  Time.from_tick(try @stock().filter_map(label => @free_from(label, owner, last)).min())
}

// Returns the free labels in order, without asking whether the owner already has one.
fn TenureMap.free_during(self, owner: Owner, span: Span) -> List<Label> {
  var free = @stock().filter(label => {
    @free_from(label, owner, span.last) is some(first) and first <= span.first
  })

  free.sort_by(label => @rank(label, owner, span.first))
  free
}

// Returns the first tick from which a label is free for an owner through `last`, if there is one.
// It's then free from each later tick too, so only the stints on either side of `last` matter.
fn TenureMap.free_from(self, label: Label, owner: Owner, last: Int) -> Int? {
  if @is_retired(label, last) { return none }
  if @labels.first_after(label, last) is some(later)
      and later.partner != owner
      and later.span.first <= last.saturating_add(@rest_ticks) {
    return none
  }

  earlier = @labels.last_started_by(label, last) else return Int.min_value()
  rest = if earlier.partner == owner { 0 } else { @rest_ticks }
  busy_through = try earlier.span.last.checked_add(rest)
  if busy_through < last { busy_through + 1 } else { none }
}

// Returns what a label that's free at a tick is sorted by. A tick's negative may not fit an Int.
fn TenureMap.rank(self, label: Label, owner: Owner, tick: Int) -> (Int, i128) {
  previous = @labels.last_started_by(label, tick) else return (2, 0)
  last = i128(previous.span.last)
  if previous.partner == owner { (1, -last) } else { (3, last) }
}
