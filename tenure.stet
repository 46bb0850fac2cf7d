// A two-way map whose pairings hold for periods, for labels that pass from one owner to another,
// such as badge numbers, phone extensions and radio tags. It's one-to-one at every moment.
//
// A period includes its start, and not its end. A change that's refused changes nothing.
//
// This file has the map's rules and its public calls, but for those in stock.stet, which choose a
// label from a stock. A change first asks checks.stet whether it's refused, and is then made by
// edits.stet. The terms that the claims use are in definitions/.
//
// Before you change a proof, or anything that's marked "Safeguard", read "Safeguards" in AGENTS.md.

pub module

// Safeguard (test/check_source.sh): each guard is ruled out by the code, and never by a claim.
must only panic explicitly

part stock, checks, edits, definitions/map, definitions/stock, proofs/lemmas

import ./history { Stint, is_in_order }
import ./pairing {
  blames, is_between, is_joined_and_in_order, last_tick, overlaps, pairing_of, span_through,
  span_until,
}
import ./side { Side }
import ./span { Span }
import ./timeline { Timeline, checked_from_tick }

pub type Pairing<Label, Owner, Time> = pairing.Pairing<Label, Owner, Time>
pub type Retirement<Label, Time> = pairing.Retirement<Label, Time>
pub type Refusal<Label, Owner, Time> = pairing.Refusal<Label, Owner, Time>
pub type BackwardSpan = pairing.BackwardSpan

// Who had each label, and when. Labels and owners can be of any type that could be a Map's key, and
// times can be Dates, Moments, Ints or any other Timeline.
pub type TenureMap<Label: Key + Copy + Owned, Owner: Key + Copy + Owned, Time: Timeline> {
  labels: Side<Label, Owner>,
  owners: Side<Owner, Label>,
  stocked: Set<Label>,
  retired: Map<Label, Time>,
  // The rest period, as it was given to `new`.
  pub readonly rest: Time.Length,
  internal readonly rest_ticks: Int,
} where rest_ticks >= 0
  claim @rest_ticks == Time.ticks_in(@rest)
  // Both directions agree.
  claim every label: Label, owner: Owner, tick: Int {
    @labels.has(label, owner, tick) == @owners.has(owner, label, tick)
  }
  // A label never has two owners at once, or even within a rest period of each other.
  claim every label: Label, owner: Owner, other: Owner, tick: Int, later: Int {
    if @labels.has(label, owner, tick) and @labels.has(label, other, later) and tick <= later {
      owner == other or later - tick > @rest_ticks
    }
  }
  // An owner never has two labels at once.
  claim every owner: Owner, label: Label, other: Label, tick: Int {
    if @owners.has(owner, label, tick) and @owners.has(owner, other, tick) { label == other }
  }
  // Nobody has a label at or after its retirement.
  claim every label: Label, owner: Owner, tick: Int {
    if @labels.has(label, owner, tick) and @retired.get(label) is some(at) { tick < at.tick() }
  }
  claim every method {
    identical(@rest, old @rest) and @rest_ticks == old @rest_ticks
  }
  claim every method except [add_to_stock] { identical(@stocked, old @stocked) }
  claim every method except [retire, reinstate, replace, record_retirement] {
    identical(@retired, old @retired)
  }

// Returns an empty map. `rest` is how long a label has to be unused before it goes to a different
// owner: a number of days for Dates, a Duration for Moments, and a number for Ints. It may be zero.
pub fn TenureMap.new(rest: Time.Length) -> TenureMap<Label, Owner, Time> {
  require Time.ticks_in(rest) >= 0
  claim identical(result.rest, rest) and result.rest_ticks == Time.ticks_in(rest)
  claim every label: Label, owner: Owner, tick: Int { not result.pairs(label, owner, tick) }
  claim result.stock().is_empty() and every label: Label { result.retired_at(label) is none }

  // Safeguard (test/release_with_claim.sh): the map is built away from the `require`.
  map = TenureMap<Label, Owner, Time>.checked_new(rest)

  // It's the `require` that stops a negative rest. This step shows that the panic is never reached.
  prove map is not none
  map else panic("the rest is negative")
}

// Returns who had a label at a time.
pub fn TenureMap.owner_at(self, label: Label, time: Time) -> Owner? {
  claim every owner: Owner { (result == owner) == @pairs(label, owner, time.tick()) }

  @labels.stint_at(label, time.tick())?.partner
}

// Returns the label that an owner had at a time.
pub fn TenureMap.label_at(self, owner: Owner, time: Time) -> Label? {
  claim every label: Label { (result == label) == @pairs(label, owner, time.tick()) }

  @owners.stint_at(owner, time.tick())?.partner
}

// Returns everyone that a label could have meant in a record whose time is only known to be from
// `earliest` through `latest`. Both are included, and none means that there's no bound. Each owner
// is listed once, in the order that they first had the label during that span.
pub fn TenureMap.possible_owners(self, label: Label, earliest: Time?, latest: Time?) -> List<Owner>
    fails BackwardSpan {
  claim fails == (earliest is some(first) and latest is some(last) and last.tick() < first.tick())
  claim if succeeds {
    every owner: Owner {
      result.has(owner) == any tick: Int {
        is_between(tick, earliest, latest) and @pairs(label, owner, tick)
      }
    }
  }

  claim if succeeds { result.all_distinct(owner => owner) }

  @labels.partners_during(label, span_through(earliest, latest))
}

// Returns every label that an owner could have had, in the same way as `possible_owners`.
pub fn TenureMap.possible_labels(self, owner: Owner, earliest: Time?, latest: Time?) -> List<Label>
    fails BackwardSpan {
  claim fails == (earliest is some(first) and latest is some(last) and last.tick() < first.tick())
  claim if succeeds {
    every label: Label {
      result.has(label) == any tick: Int {
        is_between(tick, earliest, latest) and @pairs(label, owner, tick)
      }
    }
  }

  claim if succeeds { result.all_distinct(label => label) }

  @owners.partners_during(owner, span_through(earliest, latest))
}

// Returns a label's pairings, oldest first.
pub fn TenureMap.label_history(self, label: Label) -> List<Pairing<Label, Owner, Time>> {
  claim every held in result { held.label == label and @holds(held) }
  claim every owner: Owner, tick: Int {
    if @pairs(label, owner, tick) {
      any held in result { held.owner == owner and overlaps(held, tick, tick) }
    }
  }

  claim is_joined_and_in_order(result)

  @labels.stints(label).map(stint => pairing_of(label, stint.partner, stint.span))
}

// Returns an owner's pairings, oldest first.
pub fn TenureMap.owner_history(self, owner: Owner) -> List<Pairing<Label, Owner, Time>> {
  claim every held in result { held.owner == owner and @holds(held) }
  claim every label: Label, tick: Int {
    if @pairs(label, owner, tick) {
      any held in result { held.label == label and overlaps(held, tick, tick) }
    }
  }

  claim is_joined_and_in_order(result)

  @owners.stints(owner).map(stint => pairing_of(stint.partner, owner, stint.span))
}

// Returns all the pairings, oldest first. Passing each to `pair`, on a new map with the same rest
// period, rebuilds this one's history.
pub fn TenureMap.pairings(self) -> List<Pairing<Label, Owner, Time>> {
  // Each is a whole pairing of the map, none is left out, and none is listed twice.
  claim every held in result { @holds(held) }
  claim every label: Label, owner: Owner, tick: Int {
    if @pairs(label, owner, tick) {
      any held in result {
        held.label == label and held.owner == owner and overlaps(held, tick, tick)
      }
    }
  }

  claim result.all_distinct(held => (held.label, held.start.tick()))

  // None starts before one that's ahead of it, so loading them never has to move a stored one.
  claim every j in 0..result.size {
    every i in 0..j { result[i].start.tick() <= result[j].start.tick() }
  }

  var all = @labels.names().flat_map(label => @label_history(label))
  prove all.all_distinct(held => (held.label, held.start.tick())) by {
    groups_stay_distinct(
      @labels.names(),
      label => @label_history(label),
      held => (held.label, held.start.tick()),
    )
  }

  // Without this step, the next one takes a long search.
  prove every label in @labels.names() {
    every held in @label_history(label) {
      any listed in all { identical(listed, held) }
    }
  }

  prove every label: Label, owner: Owner, tick: Int {
    if @pairs(label, owner, tick) {
      any held in all {
        held.label == label and held.owner == owner and overlaps(held, tick, tick)
      }
    }
  }

  all.sort_by_int(held => held.start.tick())
  all
}

// Gives a label to an owner from `start` until `end`, or for good. Pairings can be entered in any
// order, and one that touches another of the same label and owner is joined to it.
pub fn TenureMap.pair(edit self, label: Label, owner: Owner, start: Time, end: Time? = none)
    fails Refusal<Label, Owner, Time> {
  spec request = Request { label, owner, first: start.tick(), last: last_tick(end) }

  claim if fails { identical(self, old self) }
  claim if fails refusal {
    (old self).is_cause(refusal, label, owner, start.tick(), last_tick(end))
  }

  claim if fails refusal { (old self).names_first(refusal, request) }

  claim succeeds == (old self).accepts(label, owner, start.tick(), last_tick(end))

  // An empty period is refused, and not just ignored.
  claim if last_tick(end) < start.tick() { fails :empty_period }

  // The label was free, even of this same owner.
  claim if succeeds {
    every any_owner: Owner, tick: Int {
      not ((old self).pairs(label, any_owner, tick) and start.tick() <= tick <= last_tick(end))
    }
  }

  claim if succeeds {
    every any_label: Label, any_owner: Owner, tick: Int {
      @pairs(any_label, any_owner, tick)
        == ((old self).pairs(any_label, any_owner, tick)
          or any_label == label and any_owner == owner and start.tick() <= tick <= last_tick(end))
    }
  }

  span = span_until(start.tick(), end) else fail :empty_period
  prove every refusal: Refusal<Label, Owner, Time> {
    not (@is_cause(refusal, label, owner, span.first, span.last)
      and @accepts(label, owner, span.first, span.last))
  } by {
    causes_leave_no_room(self, refusal, label, owner, span)
  }

  @check_room(label, owner, span, ending: :nothing)
  @record(label, owner, span)
}

// Ends the pairing that a label has at a time, so that its owner no longer has it then. One that
// starts at that very time is removed. The label's later pairings stay.
pub fn TenureMap.release(edit self, label: Label, at: Time) fails Refusal<Label, Owner, Time> {
  claim fails == ((old self).owner_at(label, at) is none)
  claim if fails refusal { refusal == :not_held(label) and identical(self, old self) }
  claim if succeeds { @has_released(old self, label, at) }

  tail = @check_held(label, at.tick())
  @erase(label, tail.partner, tail.span)
}

// Releases a label at a time, and gives it to a new owner as soon as it has rested, until `end` or
// for good. Returns the time that the new pairing starts, which is `at` if there's no rest period.
pub fn TenureMap.hand_over(edit self, label: Label, to: Owner, at: Time, end: Time? = none) -> Time
    fails Refusal<Label, Owner, Time> {
  spec rested = at.tick() + old @rest_ticks
  spec request = Request {
    label,
    owner: to,
    first: rested,
    last: last_tick(end),
    released: [label],
    at: at.tick(),
  }

  claim if fails { identical(self, old self) }
  claim if fails refusal {
    (old self).stops_handover(refusal, label, to, at, last_tick(end))
  }

  claim if fails refusal { (old self).names_first(refusal, request) }

  claim if succeeds {
    result.tick() == rested and (old self).owner_at(label, at) is some(from) and from != to
  }

  // The label is never taken away with nobody to receive it.
  claim if succeeds { @pairs(label, to, rested) }

  claim if succeeds {
    every any_label: Label, any_owner: Owner, tick: Int {
      spec is_received = any_label == label and any_owner == to and rested <= tick <= last_tick(end)
      @pairs(any_label, any_owner, tick)
        == ((old self).pairs_after_release(label, at, any_label, any_owner, tick) or is_received)
    }
  }

  tail = @check_held(label, at.tick())
  if tail.partner == to { fail :same_owner(to) }
  start = @rested_from(at.tick())
  span = span_until(start.tick(), end) else fail :empty_period
  @check_room(label, to, span, ending: :released(label, at.tick()))

  @erase(label, tail.partner, tail.span)
  prove @accepts(label, to, span.first, span.last)
  @record(label, to, span)
  start
}

// Releases two labels at a time, and gives each to the other's owner as soon as they have rested.
// Each owner keeps the end that they had. Returns the time that the new pairings start.
pub fn TenureMap.swap(edit self, one: Label, other: Label, at: Time) -> Time
    fails Refusal<Label, Owner, Time> {
  spec rested = at.tick() + old @rest_ticks

  claim if fails { identical(self, old self) }
  claim if fails refusal {
    (old self).stops_swap(refusal, one, other, at) or (old self).stops_swap(refusal, other, one, at)
  }

  claim if fails refusal { (old self).names_first_of_swap(refusal, one, other, at) }

  claim if succeeds {
    result.tick() == rested
      and one != other
      and (old self).owner_at(one, at) is not none
      and (old self).owner_at(other, at) is not none
  }

  // Neither owner gives a label up and gets nothing back.
  claim if succeeds {
    every owner: Owner {
      @pairs(other, owner, rested) == (old self).pairs(one, owner, at.tick())
        and @pairs(one, owner, rested) == (old self).pairs(other, owner, at.tick())
    }
  }

  claim if succeeds {
    every label: Label, owner: Owner, tick: Int {
      spec had_one = (old self).keeps(one, owner, at.tick(), tick)
      spec had_other = (old self).keeps(other, owner, at.tick(), tick)
      spec is_given_up = label == one and had_one or label == other and had_other
      spec is_received =
        tick >= rested and (label == one and had_other or label == other and had_one)
      @pairs(label, owner, tick)
        == ((old self).pairs(label, owner, tick) and not is_given_up or is_received)
    }
  }

  tail = @check_held(one, at.tick())
  other_tail = @check_held(other, at.tick())
  if one == other { fail :same_owner(tail.partner) }
  start = @rested_from(at.tick())
  span = tail.span.with_first(start.tick()) else fail :empty_period
  other_span = other_tail.span.with_first(start.tick()) else fail :empty_period

  // The new pairings share no label or owner, so neither can be in the other's way.
  prove @pairs(one, tail.partner, at.tick()) and @pairs(other, other_tail.partner, at.tick())
  prove tail.partner != other_tail.partner
  ending: Ending<Label> = :released_both(one, other, at.tick())
  @check_room(other, tail.partner, span, ending)
  @check_room(one, other_tail.partner, other_span, ending)

  @erase(one, tail.partner, tail.span)
  prove @labels.has_tail(other, other_tail.partner, other_tail.span)
  @erase(other, other_tail.partner, other_tail.span)
  prove @accepts(other, tail.partner, span.first, span.last)
  @record(other, tail.partner, span)
  prove @accepts(one, other_tail.partner, other_span.first, other_span.last)
  @record(one, other_tail.partner, other_span)
  start
}

// Puts the whole of the pairing that a label has at a time under another owner, and returns the
// owner that it was under. Its dates stay, so it's refused if the new owner has another label
// during it, or if the label wouldn't have rested between it and another of the old owner's.
pub fn TenureMap.correct(edit self, label: Label, at: Time, to: Owner) -> Owner
    fails Refusal<Label, Owner, Time> {
  claim if fails { identical(self, old self) }
  claim if fails refusal { (old self).stops_correction(refusal, label, at, to) }
  claim if succeeds { (old self).pairs(label, result, at.tick()) and result != to }
  claim if succeeds {
    every any_label: Label, owner: Owner, tick: Int {
      spec is_corrected = any_label == label
        and (old self).keeps(label, result, min(at.tick(), tick), max(at.tick(), tick))
      @pairs(any_label, owner, tick)
        == if is_corrected { owner == to } else { (old self).pairs(any_label, owner, tick) }
    }
  }

  // No old record loses its owner, and none gains one that had none.
  claim every any_label: Label, tick: Int {
    @is_in_use(any_label, tick) == (old self).is_in_use(any_label, tick)
  }

  mistake = copy (@labels.stint_at(label, at.tick()) else fail :not_held(label))
  if mistake.partner == to { fail :same_owner(to) }

  // Without this step, showing that none of the pairing will be left takes a long search.
  prove @pairs(label, mistake.partner, mistake.span.first)
  ending: Ending<Label> = :withdrawn(label, mistake.span.first)
  @check_room(label, to, mistake.span, ending)

  // Safeguard (slow/release_outside_limit.sh): this step and the next are for users' types.
  prove @has_room(ending.request(label, to, mistake.span))
  prove @labels.has_tail(label, mistake.partner, mistake.span)
  @erase(label, mistake.partner, mistake.span)
  prove @accepts(label, to, mistake.span.first, mistake.span.last)
  @record(label, to, mistake.span)
  prove every owner: Owner, tick: Int {
    if mistake.span.has(tick) and (old self).pairs(label, owner, tick) { @pairs(label, to, tick) }
  }

  mistake.partner
}

// Takes a label out of use from a time on, and ends the pairing that it has then, as `release`
// does. It's refused if the label has a later pairing. One that's retired twice keeps the earlier
// time.
pub fn TenureMap.retire(edit self, label: Label, at: Time) fails Refusal<Label, Owner, Time> {
  claim succeeds == (old self).can_retire(label, at.tick())
  claim if fails refusal {
    identical(self, old self) and (old self).stops_retiring(refusal, label, at.tick())
  }

  claim if succeeds { @has_retired(old self, label, at) }
  claim if succeeds { @has_released(old self, label, at) }

  @check_retiring(label, at.tick())
  if @labels.tail_from(label, at.tick()) is some(tail) { @erase(label, tail.partner, tail.span) }
  if not @is_retired(label, at.tick()) { @record_retirement(label, at) }
}

// Lifts a label's retirement, if it has one. That brings back no pairing.
pub fn TenureMap.reinstate(edit self, label: Label) {
  claim @retired_at(label) is none
  claim every other: Label {
    other == label or identical(@retired_at(other), (old self).retired_at(other))
  }

  claim @has_same_pairings(old self)

  @retired.swap_remove(label)
}

// Returns the time that a label is retired at, or none if it has no retirement.
pub fn TenureMap.retired_at(self, label: Label) -> Time? { @retired.get(label) }

// Returns all the retirements, in no promised order.
pub fn TenureMap.retirements(self) -> List<Retirement<Label, Time>> {
  claim every retired in result { identical(@retired_at(retired.label), some(retired.at)) }
  claim every label: Label {
    @retired_at(label) is none or any retired in result { retired.label == label }
  }

  claim result.all_distinct(retired => retired.label)

  @retired.map((label, at) => Retirement { label, at })
}
