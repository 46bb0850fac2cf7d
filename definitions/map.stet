// The terms that the map's claims are written in. They're never compiled. Some look like the code
// that they check, but keep them apart from it, or one slip would change both.

part of tenure

// Whether an owner has a label at a tick.
pub spec fn TenureMap.pairs(self, label: Label, owner: Owner, tick: Int) -> Bool {
  @labels.has(label, owner, tick)
}

// Whether an owner has a label for all of the ticks first..=last, without a break.
pub spec fn TenureMap.keeps(self, label: Label, owner: Owner, first: Int, last: Int) -> Bool {
  first <= last and every tick: Int {
    if first <= tick <= last { @pairs(label, owner, tick) }
  }
}

// Whether anybody has a label at a tick.
pub spec fn TenureMap.is_in_use(self, label: Label, tick: Int) -> Bool {
  any owner: Owner { @pairs(label, owner, tick) }
}

// Who has a label at a time, and the last tick that they keep it for. This is the code's tail, in
// types that a user's claim can name.
pub spec fn TenureMap.remainder(self, label: Label, at: Time) -> (Owner, Int)? {
  tail = try @labels.tail_from(label, at.tick())
  (tail.partner, tail.span.last)
}

// Whether the map has just the pairings that another has.
pub spec fn TenureMap.has_same_pairings(self, other: TenureMap<Label, Owner, Time>) -> Bool {
  every label: Label, owner: Owner, tick: Int {
    @pairs(label, owner, tick) == other.pairs(label, owner, tick)
  }
}

// The same as `pairs`, as it would be if one label were released at a time.
pub spec fn TenureMap.pairs_after_release(
  self,
  released: Label,
  at: Time,
  label: Label,
  owner: Owner,
  tick: Int,
) -> Bool {
  is_given_up = label == released and @keeps(released, owner, at.tick(), tick)
  @pairs(label, owner, tick) and not is_given_up
}

// Whether the map has the pairings that it had before, but for a label's release at a time.
pub spec fn TenureMap.has_released(
  self,
  before: TenureMap<Label, Owner, Time>,
  released: Label,
  at: Time,
) -> Bool {
  every label: Label, owner: Owner, tick: Int {
    @pairs(label, owner, tick) == before.pairs_after_release(released, at, label, owner, tick)
  }
}

// A new pairing for the ticks first..=last, and any labels that the same change releases at a tick.
pub spec data Request<Label, Owner> {
  label: Label,
  owner: Owner,
  first: Int,
  last: Int,
  released: List<Label> = [],
  at: Int = 0,
}

// The labels whose pairings a change ends, and the tick that it ends them at.
spec fn Ending.labels<Label>(self) -> List<Label> {
  match self {
    :nothing => []
    :released(label, _) | :withdrawn(label, _) => [label]
    :released_both(one, other, _) => [one, other]
  }
}

spec fn Ending.at<Label>(self) -> Int {
  match self {
    :nothing => Int.min_value()
    :released(_, at) | :released_both(_, _, at) | :withdrawn(_, at) => at
  }
}

// Returns the request for a new pairing, by a change that also ends some.
spec fn Ending.request<Label, Owner>(
  self,
  label: Label,
  owner: Owner,
  span: Span,
) -> Request<Label, Owner> {
  Request { label, owner, first: span.first, last: span.last, released: @labels(), at: @at() }
}

// Whether an owner has a label at a tick, and still will once a change has ended its pairings.
spec fn TenureMap.outlasts(
  self,
  ending: Ending<Label>,
  label: Label,
  owner: Owner,
  tick: Int,
) -> Bool {
  @pairs(label, owner, tick)
    and not (ending.labels().has(label) and @keeps(label, owner, ending.at(), tick))
}

// Whether the pairings that a change ends will be out of the way of a label's new span.
spec fn TenureMap.can_overlook(self, ending: Ending<Label>, label: Label, span: Span) -> Bool {
  match ending {
    :nothing => true
    // They have time to rest.
    :released(_, at) | :released_both(_, _, at) => at + @rest_ticks <= span.first
    // None of it is left.
    :withdrawn(_, first) => first == span.first and every holder: Owner {
      not (@pairs(label, holder, first - 1) and @pairs(label, holder, first))
    }
  }
}

// Whether the map has a pairing at a tick that rules out a request, and isn't released by it.
spec fn TenureMap.blocks(
  self,
  request: Request<Label, Owner>,
  label: Label,
  owner: Owner,
  tick: Int,
) -> Bool {
  is_overlap =
    (label == request.label or owner == request.owner) and request.first <= tick <= request.last
  is_near = request.first - @rest_ticks <= tick <= request.last + @rest_ticks
  @pairs(label, owner, tick)
    and (is_overlap or label == request.label and owner != request.owner and is_near)
    and not (request.released.has(label) and @keeps(label, owner, request.at, tick))
}

// Whether a request stops short of its label's retirement.
spec fn TenureMap.ends_in_time(self, request: Request<Label, Owner>) -> Bool {
  not (@retired_at(request.label) is some(at) and at.tick() <= request.last)
}

spec fn TenureMap.has_room(self, request: Request<Label, Owner>) -> Bool {
  @ends_in_time(request)
    and every label: Label, owner: Owner, tick: Int { not @blocks(request, label, owner, tick) }
}

// Whether `pair` would give a label to an owner for the ticks first..=last.
pub spec fn TenureMap.accepts(self, label: Label, owner: Owner, first: Int, last: Int) -> Bool {
  first <= last and @has_room(Request { label, owner, first, last })
}

// Whether the map has a pairing for exactly its period: all of it, and not a tick more either way.
pub spec fn TenureMap.holds(self, held: Pairing<Label, Owner, Time>) -> Bool {
  @keeps(held.label, held.owner, held.start.tick(), last_tick(held.end))
    and not @pairs(held.label, held.owner, held.start.tick() - 1)
    and not @pairs(held.label, held.owner, last_tick(held.end) + 1)
}

// Whether a refusal is a true reason not to pair a label and an owner for the ticks first..=last.
pub spec fn TenureMap.is_cause(
  self,
  refusal: Refusal<Label, Owner, Time>,
  label: Label,
  owner: Owner,
  first: Int,
  last: Int,
) -> Bool {
  match refusal {
    :empty_period => last < first
    :retired(named, at) =>
      named == label and identical(@retired_at(label), some(at)) and at.tick() <= last
    :label_taken(held) => @holds(held) and held.label == label and overlaps(held, first, last)
    :owner_taken(held) => @holds(held) and held.owner == owner and overlaps(held, first, last)
    :too_soon_after(held) => @holds(held)
      and held.label == label
      and held.owner != owner
      and first - @rest_ticks <= last_tick(held.end) < first
    :too_close_before(held) => @holds(held)
      and held.label == label
      and held.owner != owner
      and last < held.start.tick() <= last + @rest_ticks
    :not_held(_) | :same_owner(_) | :out_of_time | :none_free(_) => false
  }
}

// Whether a refusal is a true reason not to hand a label to an owner, to have through tick `last`.
pub spec fn TenureMap.stops_handover(
  self,
  refusal: Refusal<Label, Owner, Time>,
  label: Label,
  to: Owner,
  at: Time,
  last: Int,
) -> Bool {
  rested = at.tick() + @rest_ticks
  match refusal {
    :not_held(named) => named == label and @owner_at(label, at) is none
    :same_owner(named) => named == to and @pairs(label, to, at.tick())
    :out_of_time => rested > Int.max_value() or Time.from_tick(rested) is none
    else => @is_cause(refusal, label, to, rested, last) and not blames(refusal, [label], at.tick())
  }
}

// Whether a refusal is a true reason that the owner of `given` can't trade it for `wanted`.
pub spec fn TenureMap.stops_swap(
  self,
  refusal: Refusal<Label, Owner, Time>,
  given: Label,
  wanted: Label,
  at: Time,
) -> Bool {
  (owner, last) = @remainder(given, at) else return refusal == :not_held(given)
  @stops_handover(refusal, wanted, owner, at, last) and not blames(refusal, [given], at.tick())
}

// Whether a refusal is the first true reason not to put a label's pairing under another owner. That
// pairing is never its own obstacle.
pub spec fn TenureMap.stops_correction(
  self,
  refusal: Refusal<Label, Owner, Time>,
  label: Label,
  at: Time,
  to: Owner,
) -> Bool {
  mistake = @labels.stint_at(label, at.tick()) else return refusal == :not_held(label)
  if mistake.partner == to { return refusal == :same_owner(to) }
  (first, last) = (mistake.span.first, mistake.span.last)
  @is_cause(refusal, label, to, first, last)
    and not blames(refusal, [label], first)
    and @names_first(refusal, Request {
      label,
      owner: to,
      first,
      last,
      released: [label],
      at: first,
    })
}

// Whether none of a label's pairings starts after a tick.
pub spec fn TenureMap.can_retire(self, label: Label, at: Int) -> Bool {
  every owner: Owner, tick: Int {
    if at < tick and @pairs(label, owner, tick) { @keeps(label, owner, at, tick) }
  }
}

// Whether a refusal names the earliest of a label's pairings that start after a tick.
pub spec fn TenureMap.stops_retiring(
  self,
  refusal: Refusal<Label, Owner, Time>,
  label: Label,
  at: Int,
) -> Bool {
  :label_taken(held) = refusal else return false
  @holds(held)
    and held.label == label
    and at < held.start.tick()
    and every owner: Owner, tick: Int {
      if at < tick < held.start.tick() and @pairs(label, owner, tick) {
        @keeps(label, owner, at, tick)
      }
    }
}

// Whether the map has the retirements that it had before, but for a label's. That one is at a time,
// unless it was earlier already.
pub spec fn TenureMap.has_retired(
  self,
  before: TenureMap<Label, Owner, Time>,
  label: Label,
  at: Time,
) -> Bool {
  earliest = min(at.tick(), before.retired_at(label)?.tick() else at.tick())
  @retired_at(label)?.tick() == earliest and every other: Label {
    other == label or identical(@retired_at(other), before.retired_at(other))
  }
}

// Whether a refusal's retirement or obstacle, if it has one, is the first of all that block a
// request. The order is the label's retirement, its overlaps and then the owner's, earliest first,
// and then the earlier owners and the later ones that are within the rest period, nearest first.
pub spec fn TenureMap.names_first(
  self,
  refusal: Refusal<Label, Owner, Time>,
  request: Request<Label, Owner>,
) -> Bool {
  opaque
  is_true = @is_cause(refusal, request.label, request.owner, request.first, request.last)
  if refusal is :retired(_, _) { return is_true }
  refusal.obstacle() is none
    or is_true and @ends_in_time(request) and every label: Label, owner: Owner, tick: Int {
      not (@blocks(request, label, owner, tick) and passes_over(refusal, request, label, tick))
    }
}

// Whether an obstacle with this label, at this tick, should be named before the refusal's own.
spec fn passes_over<Label: Equal, Owner, Time: Timeline>(
  refusal: Refusal<Label, Owner, Time>,
  request: Request<Label, Owner>,
  label: Label,
  tick: Int,
) -> Bool {
  is_overlap = request.first <= tick <= request.last
  match refusal {
    :label_taken(held) => is_overlap and label == request.label and tick < held.start.tick()
    :owner_taken(held) => is_overlap and (label == request.label or tick < held.start.tick())
    :too_soon_after(held) => last_tick(held.end) < tick <= request.last
    :too_close_before(held) => tick < held.start.tick()
    :empty_period | :retired(_, _) | :not_held(_) | :same_owner(_) | :out_of_time | :none_free(_) =>
      false
  }
}

// The same as `names_first`, for a swap. All that blocks the owner of `one` comes first.
pub spec fn TenureMap.names_first_of_swap(
  self,
  refusal: Refusal<Label, Owner, Time>,
  one: Label,
  other: Label,
  at: Time,
) -> Bool {
  (owner, last) = @remainder(one, at) else return refusal is :not_held(_)
  (other_owner, other_last) = @remainder(other, at) else return refusal is :not_held(_)
  request = Request {
    label: other,
    owner,
    first: at.tick() + @rest_ticks,
    last,
    released: [one, other],
    at: at.tick(),
  }

  other_request = Request { ..request, label: one, owner: other_owner, last: other_last }
  @names_first(refusal, request) or @has_room(request) and @names_first(refusal, other_request)
}
