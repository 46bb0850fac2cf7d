// The terms that the claims in stock.stet are written in, beside those in definitions/map.stet.

part of tenure

// Whether the ticks first..=last are a period, and an owner has no label during it.
pub spec fn TenureMap.needs_label(self, owner: Owner, first: Int, last: Int) -> Bool {
  first <= last
    and every label: Label, tick: Int { not (first <= tick <= last and @pairs(label, owner, tick)) }
}

// Whether a label's own retirement and history let an owner have it for the ticks first..=last.
spec fn TenureMap.is_free(self, label: Label, owner: Owner, first: Int, last: Int) -> Bool {
  @ends_in_time(Request { label, owner, first, last }) and every holder: Owner, tick: Int {
    spec margin = if holder == owner { 0 } else { @rest_ticks }
    not (@pairs(label, holder, tick) and first - margin <= tick <= last + margin)
  }
}

spec fn TenureMap.offers(self, label: Label, owner: Owner, first: Int, last: Int) -> Bool {
  @stock().has(label) and first <= last and @is_free(label, owner, first, last)
}

// Whether one free label should be issued ahead of another, to an owner who starts at a tick.
spec fn TenureMap.goes_before(self, one: Label, other: Label, owner: Owner, first: Int) -> Bool {
  wins_tie = @stocked.position(one) is some(i) and @stocked.position(other) is some(j) and i < j
  match (@labels.last_started_by(one, first), @labels.last_started_by(other, first)) {
    (none, none) => wins_tie
    (some(stint), none) => stint.partner == owner
    (none, some(rival)) => rival.partner != owner
    (some(stint), some(rival)) => {
      if (stint.partner == owner) != (rival.partner == owner) { return stint.partner == owner }
      if stint.span.last == rival.span.last { return wins_tie }
      (stint.span.last > rival.span.last) == (stint.partner == owner)
    }
  }
}

pub spec fn TenureMap.is_ranked(self, free: [Label], owner: Owner, first: Int) -> Bool {
  every j in 0..free.size {
    every i in 0..j { @goes_before(free[i], free[j], owner, first) }
  }
}

// Whether a label is stocked and free, and goes before each other one that is.
pub spec fn TenureMap.is_first_free(
  self,
  label: Label,
  owner: Owner,
  first: Int,
  last: Int,
) -> Bool {
  @offers(label, owner, first, last) and every other: Label {
    if other != label and @offers(other, owner, first, last) {
      @goes_before(label, other, owner, first)
    }
  }
}

// Whether a refusal is of an empty period, or names the owner's earliest pairing in the period.
pub spec fn TenureMap.stops_listing(
  self,
  refusal: Refusal<Label, Owner, Time>,
  owner: Owner,
  first: Int,
  last: Int,
) -> Bool {
  if last < first { return refusal is :empty_period }
  :owner_taken(held) = refusal else return false
  @holds(held)
    and held.owner == owner
    and overlaps(held, first, last)
    and every label: Label, tick: Int {
      not (first <= tick < held.start.tick() and @pairs(label, owner, tick))
    }
}

// Whether no stocked label is free, and a refusal says so and gives the earliest start that has
// one.
pub spec fn TenureMap.has_none_free(
  self,
  refusal: Refusal<Label, Owner, Time>,
  owner: Owner,
  first: Int,
  last: Int,
) -> Bool {
  :none_free(start) = refusal else return false
  (every label: Label { not @offers(label, owner, first, last) }) and match start {
    some(time) => @opens_at(time.tick(), owner, first, last)
    none => every tick: Int {
      not @opens_at(tick, owner, first, last) or Time.from_tick(tick) is none
    }
  }
}

// Whether a start is the earliest one after `first` at which a stocked label is free.
spec fn TenureMap.opens_at(self, start: Int, owner: Owner, first: Int, last: Int) -> Bool {
  first < start
    and (any label: Label { @offers(label, owner, start, last) })
    and every label: Label, sooner: Int {
      not (first <= sooner < start and @offers(label, owner, sooner, last))
    }
}

// Whether a refusal is the first true reason not to replace a label.
pub spec fn TenureMap.stops_replacing(
  self,
  refusal: Refusal<Label, Owner, Time>,
  label: Label,
  at: Time,
) -> Bool {
  (owner, last) = @remainder(label, at) else return refusal == :not_held(label)
  @stops_retiring(refusal, label, at.tick())
    or @can_retire(label, at.tick()) and @has_none_free(refusal, owner, at.tick(), last)
}
