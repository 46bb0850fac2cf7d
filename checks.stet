// Finds the reason to refuse a change. A change makes all of its checks before its first edit, so
// one that's refused changes nothing.

part of tenure

// Fails if a label has a pairing that starts after a tick.
fn TenureMap.check_retiring(self, label: Label, tick: Int) fails Refusal<Label, Owner, Time> {
  claim if fails refusal { @stops_retiring(refusal, label, tick) }
  claim succeeds == @can_retire(label, tick)

  if @labels.first_after(label, tick) is some(stint) {
    prove @pairs(label, stint.partner, stint.span.first)
      and not @keeps(label, stint.partner, tick, stint.span.first)
    fail :label_taken(pairing_of(label, stint.partner, stint.span))
  }
}

fn TenureMap.is_retired(self, label: Label, tick: Int) -> Bool {
  @retired_at(label) is some(at) and at.tick() <= tick
}

// Returns what a label's owner would give up by releasing it at a tick.
fn TenureMap.tail_from(self, label: Label, first: Int) -> Stint<Owner>
    fails Refusal<Label, Owner, Time> {
  claim if succeeds {
    every owner: Owner, tick: Int {
      @keeps(label, owner, first, tick) == (owner == result.partner and result.span.has(tick))
    }
  }

  prove every owner: Owner, tick: Int {
    if @keeps(label, owner, first, tick) { @pairs(label, owner, first) }
  }

  @labels.tail_from(label, first) else fail :not_held(label)
}

// Returns the first time that a label can be reused, if it's released at a tick.
fn TenureMap.rested_from(self, tick: Int) -> Time fails Refusal<Label, Owner, Time> {
  rested = tick.checked_add(@rest_ticks) else fail :out_of_time
  time_with_tick<Time>(rested) else fail :out_of_time
}

// The stored pairings that a change will end before it makes a new one.
type Ending<Label> =
  // `pair` only adds.
  | nothing
  // A handover or a swap releases these labels at this tick, and they then rest.
  | released(List<Label>, Int)
  // A correction withdraws the whole of this label's pairing that starts at this tick. It's as if
  // that had never been entered, so the label doesn't rest from it.
  | withdrawn(Label, Int)

// Whether a label's stint with this span is one of them.
fn Ending.ends<Label: Equal>(self, label: Label, span: Span) -> Bool {
  match self {
    :nothing => false
    :released(labels, tick) => span.has(tick) and labels.has(label)
    :withdrawn(mistaken, first) => span.has(first) and label == mistaken
  }
}

// Fails if a retirement or a stored pairing is in the way of a new one. It overlooks those that the
// same change is about to end, so that all of its checks can come before any edit.
fn TenureMap.check_room(self, label: Label, owner: Owner, span: Span, ending: Ending<Label>)
    fails Refusal<Label, Owner, Time> {
  spec can_overlook = @can_overlook(ending, label, span)
  spec request = ending.request(label, owner, span)

  claim if can_overlook and fails refusal {
    @is_cause(refusal, label, owner, span.first, span.last)
      and not blames(refusal, request.released, request.at)
  }

  claim if can_overlook and fails refusal { @names_first(refusal, request) }
  claim if can_overlook and succeeds { @has_room(request) }

  if @retired_at(label) is some(at) and at.tick() <= span.last { fail :retired(label, at) }

  same_label = @labels.during(label, span)
  if same_label.first_where(stint => not ending.ends(label, stint.span)) is some(stint) {
    fail :label_taken(pairing_of(label, stint.partner, stint.span))
  }

  prove every any_owner: Owner, tick: Int {
    if can_overlook and span.has(tick) { not @blocks(request, label, any_owner, tick) }
  }

  same_owner = @owners.during(owner, span)
  if same_owner.first_where(stint => not ending.ends(stint.partner, stint.span)) is some(stint) {
    // A user's claim may need this step if their labels are single bytes.
    prove every any_label: Label, tick: Int {
      if can_overlook
          and span.has(tick)
          and @owners.has(owner, any_label, tick)
          and tick < stint.span.first {
        request.released.has(any_label) and @keeps(any_label, owner, request.at, tick)
      }
    }

    fail :owner_taken(pairing_of(stint.partner, owner, stint.span))
  }

  nearby = @labels.during(label, span.widened(@rest_ticks))

  // Any overlap that's left is being released, so only another owner's nearby stint can block.
  prove every stint in nearby {
    if stint.span.overlaps(span) {
      @pairs(label, stint.partner, max(stint.span.first, span.first))
    }
  }

  prove every stint in nearby {
    if stint.span.overlaps(span) { ending.ends(label, stint.span) }
  }

  prove every any_label: Label, any_owner: Owner, tick: Int {
    if can_overlook and @blocks(request, any_label, any_owner, tick) {
      any stint in nearby {
        stint.span.has(tick) and stint.partner != owner and not ending.ends(label, stint.span)
      }
    }
  }

  // Only the nearest stint on each side matters. If it's this owner's own, any other owner is
  // already a whole rest period beyond it.
  prove every stint in nearby {
    @pairs(label, stint.partner, stint.span.first) and @pairs(label, stint.partner, stint.span.last)
  }

  // That's because stints of different owners are always that far apart.
  prove every j in 0..nearby.size {
    every i in 0..j {
      nearby[i].partner == nearby[j].partner
        or nearby[j].span.first - nearby[i].span.last > @rest_ticks
    }
  }

  earlier = nearby[..nearby.partition_point(stint => stint.span.last < span.first)].last()
  later = nearby[nearby.partition_point(stint => stint.span.first <= span.last)..].first()
  prove every stint in nearby {
    if stint.span.last < span.first {
      earlier is some(nearest)
        and nearest.partner == stint.partner
        and stint.span.last <= nearest.span.last < span.first
    }
  }

  prove every stint in nearby {
    if span.last < stint.span.first {
      later is some(nearest)
        and nearest.partner == stint.partner
        and span.last < nearest.span.first <= stint.span.first
    }
  }

  if earlier is some(stint) and stint.partner != owner and not ending.ends(label, stint.span) {
    fail :too_soon_after(pairing_of(label, stint.partner, stint.span))
  }

  if later is some(stint) and stint.partner != owner {
    // A user's claim may need this step if their labels are single bytes.
    prove every any_label: Label, any_owner: Owner, tick: Int {
      if can_overlook and @blocks(request, any_label, any_owner, tick) { stint.span.first <= tick }
    }

    fail :too_close_before(pairing_of(label, stint.partner, stint.span))
  }
}
