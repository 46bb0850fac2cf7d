// Finds the reason to refuse a change. A change makes all of its checks before its first edit, so
// one that's refused changes nothing.

part of tenure

// Fails if a label has a pairing that starts after a tick.
fn TenureMap.check_retiring(self, label: Label, tick: Int) fails Refusal<Label, Owner, Time> {
  claim if fails refusal { @stops_retiring(refusal, label, tick) }
  claim succeeds == @can_retire(label, tick)

  if @labels.first_after(label, tick) is some(stint) {
    prove @pairs(label, stint.partner, stint.span.first)
      and not @keeps(label, stint.partner, tick, stint.span.first)
    fail :label_taken(pairing_of(label, stint.partner, stint.span))
  }
}

fn TenureMap.is_retired(self, label: Label, tick: Int) -> Bool {
  @retired_at(label) is some(at) and at.tick() <= tick
}

// Fails if nobody has a label at a tick. Returns what its owner would give up by releasing it then.
fn TenureMap.check_held(self, label: Label, first: Int) -> Stint<Owner>
    fails Refusal<Label, Owner, Time> {
  claim if succeeds {
    every owner: Owner, tick: Int {
      @keeps(label, owner, first, tick) == (owner == result.partner and result.span.has(tick))
    }
  }

  @labels.tail_from(label, first) else fail :not_held(label)
}

// Returns the first time that a label can be reused, if it's released at a tick.
fn TenureMap.rested_from(self, tick: Int) -> Time fails Refusal<Label, Owner, Time> {
  rested = tick.checked_add(@rest_ticks) else fail :out_of_time
  checked_from_tick<Time>(rested) else fail :out_of_time
}

// The stored pairings that a change will end before it makes a new one.
type Ending<Label> =
  // `pair` only adds.
  | nothing
  // A handover releases this label at this tick, and it then rests.
  | released(Label, Int)
  // A swap does the same to two labels.
  | released_both(Label, Label, Int)
  // A correction withdraws the whole of this label's pairing that starts at this tick. It's as if
  // that had never been entered, so the label doesn't rest from it.
  | withdrawn(Label, Int)

// Whether a label's stint with this span is one of them.
fn Ending.ends<Label: Equal>(self, label: Label, span: Span) -> Bool {
  match self {
    :nothing => false
    :released(ended, tick) | :withdrawn(ended, tick) => span.has(tick) and label == ended
    :released_both(one, other, tick) => span.has(tick) and (label == one or label == other)
  }
}

// Fails if a retirement or a stored pairing is in the way of a new one. It overlooks those that the
// same change is about to end, so that all of its checks can come before any edit.
fn TenureMap.check_room(self, label: Label, owner: Owner, span: Span, ending: Ending<Label>)
    fails Refusal<Label, Owner, Time> {
  // Safeguard (test/check_source.sh): this is a condition of the claims, and no `proved require`.
  spec can_overlook = @can_overlook(ending, label, span)
  spec request = ending.request(label, owner, span)

  claim if can_overlook and fails refusal {
    @is_cause(refusal, label, owner, span.first, span.last)
      and not blames(refusal, request.released, request.at)
  }

  claim if can_overlook and fails refusal { @names_first(refusal, request) }
  claim if can_overlook and succeeds { @has_room(request) }

  if @retired_at(label) is some(at) and at.tick() <= span.last { fail :retired(label, at) }

  if @label_overlap(label, span, ending) is some(stint) {
    fail :label_taken(pairing_of(label, stint.partner, stint.span))
  }

  if @owner_overlap(owner, span, ending) is some(stint) {
    fail :owner_taken(pairing_of(stint.partner, owner, stint.span))
  }

  (earlier, later) = @neighbors(label, span, ending)
  if earlier is some(stint) and stint.partner != owner {
    fail :too_soon_after(pairing_of(label, stint.partner, stint.span))
  }

  if later is some(stint) and stint.partner != owner {
    fail :too_close_before(pairing_of(label, stint.partner, stint.span))
  }
}

// Returns a label's earliest stint that overlaps a span, and isn't about to end.
fn TenureMap.label_overlap(
  self,
  label: Label,
  span: Span,
  ending: Ending<Label>,
) -> read Stint<Owner>? {
  claim if result is some(stint) {
    @labels.has_stint(label, stint)
      and stint.span.overlaps(span)
      and not ending.ends(label, stint.span)
  }

  claim every owner: Owner, tick: Int {
    if ending.at() <= span.first and span.has(tick) and @outlasts(ending, label, owner, tick) {
      result is some(stint) and stint.span.first <= tick
    }
  }

  @labels.during(label, span).first_where(stint => not ending.ends(label, stint.span))
}

// The same, for an owner.
fn TenureMap.owner_overlap(
  self,
  owner: Owner,
  span: Span,
  ending: Ending<Label>,
) -> read Stint<Label>? {
  claim if result is some(stint) {
    @owners.has_stint(owner, stint)
      and stint.span.overlaps(span)
      and not ending.ends(stint.partner, stint.span)
  }

  claim every label: Label, tick: Int {
    if ending.at() <= span.first and span.has(tick) and @outlasts(ending, label, owner, tick) {
      result is some(stint) and stint.span.first <= tick
    }
  }

  @owners.during(owner, span).first_where(stint => not ending.ends(stint.partner, stint.span))
}

// Returns a label's nearest stints before and after a span, if they're within a rest period of it.
// No others matter, since any other owner is a whole rest period beyond these.
fn TenureMap.neighbors(
  self,
  label: Label,
  span: Span,
  ending: Ending<Label>,
) -> (read Stint<Owner>?, read Stint<Owner>?) {
  claim if result.0 is some(earlier) {
    @labels.has_stint(label, earlier)
      and span.first - @rest_ticks <= earlier.span.last < span.first
      and not ending.ends(label, earlier.span)
  }

  claim if result.1 is some(later) {
    @labels.has_stint(label, later) and span.last < later.span.first <= span.last + @rest_ticks
  }

  // Whoever has the label within a rest period is that side's neighbor, or has it into the span.
  claim every owner: Owner, tick: Int {
    if @can_overlook(ending, label, span)
        and @outlasts(ending, label, owner, tick)
        and span.first - @rest_ticks <= tick < span.first {
      result.0 is some(earlier) and earlier.partner == owner and tick <= earlier.span.last
        or @outlasts(ending, label, owner, span.first)
    }
  }

  claim every owner: Owner, tick: Int {
    if ending.at() <= span.first
        and @outlasts(ending, label, owner, tick)
        and span.last < tick <= span.last + @rest_ticks {
      result.1 is some(later) and later.partner == owner and later.span.first <= tick
        or @outlasts(ending, label, owner, span.last)
    }
  }

  nearby = @labels.during(label, span.widened(@rest_ticks))
  if nearby.is_empty() { return (none, none) }

  // Safeguard (slow/release_outside_limit.sh): this lemma is for users' types.
  proof stints_stay_apart(self, label, nearby)
  before = nearby[..nearby.partition_point(stint => stint.span.last < span.first)]
  after = nearby[nearby.partition_point(stint => stint.span.first <= span.last)..]
  (before.last_where(stint => not ending.ends(label, stint.span)), after.first())
}
