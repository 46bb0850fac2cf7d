// The values that pass between the map and its users. First come pairings, retirements and the
// reasons for a failure. Then come the conversions between users' times and the spans of ticks that
// the map stores, and last the terms in which claims describe these values.

import json { Json }
import ./timeline { Timeline, checked_from_tick }
import ./span { Span }

// The owner has the label from `start` up to, but not including, `end`. With no end, it's for good.
pub data Pairing<Label, Owner, Time> { label: Label, owner: Owner, start: Time, end: Time? = none }

pub Pairing<Label: Json, Owner: Json, Time: Json> is Json

Pairing<Label: Shown, Owner: Shown, Time: Shown> is Shown {
  fn text(self) -> Text {
    until = if @end is some(end) { "until {end}" } else { "onward" }
    "{@owner} has {@label} from {@start} {until}"
  }
}

// Nobody has the label at or after this time.
pub data Retirement<Label, Time> { label: Label, at: Time }

pub Retirement<Label: Json, Time: Json> is Json

// Why a change was refused. A case that holds a pairing holds the stored one that's in the way.
pub type Refusal<Label, Owner, Time> =
  // The new pairing wouldn't start before its end.
  | empty_period
  // The label is retired at this time, and somebody would have it then or later.
  | retired(Label, Time)
  // Somebody has the label during the period, even if it's the same owner.
  | label_taken(Pairing<Label, Owner, Time>)
  // The owner has another label during the period.
  | owner_taken(Pairing<Label, Owner, Time>)
  // The label would still be resting from this earlier owner.
  | too_soon_after(Pairing<Label, Owner, Time>)
  // The label wouldn't have time to rest before this later owner.
  | too_close_before(Pairing<Label, Owner, Time>)
  // Nobody has this label at the time that it was to be given up or corrected.
  | not_held(Label)
  // A handover, a swap or a correction would give a label to this owner, who already has it.
  | same_owner(Owner)
  // The rest period would run past the last time that there is, such as the year 9999.
  | out_of_time
  // No stocked label is free. This is the earliest later start that would get one for the same
  // owner and end, if any would.
  | none_free(Time?)

// Returns the stored pairing that's in the way, if that's why the change was refused.
pub fn Refusal.obstacle(self) -> read Pairing<Label, Owner, Time>? {
  // The map's claims rely on this, and would say less if it ever missed an obstacle.
  claim match self {
    :label_taken(held) | :owner_taken(held) | :too_soon_after(held) | :too_close_before(held) =>
      result is some(named) and identical(named, held)
    else => result is none
  }

  match self {
    :label_taken(held) | :owner_taken(held) | :too_soon_after(held) | :too_close_before(held) =>
      held
    :empty_period | :retired(_, _) | :not_held(_) | :same_owner(_) | :out_of_time | :none_free(_) =>
      none
  }
}

Refusal<Label: Shown, Owner: Shown, Time: Shown> is Shown {
  fn text(self) -> Text {
    match self {
      :empty_period => "the pairing wouldn't start before its end"
      :retired(label, at) => "{label} is retired from {at}"
      :label_taken(held) => "the label is taken: {held}"
      :owner_taken(held) => "the owner has another label: {held}"
      :too_soon_after(held) => "the label would still be resting: {held}"
      :too_close_before(held) => "the label couldn't rest before its next owner: {held}"
      :not_held(label) => "nobody has {label} at that time"
      :same_owner(owner) => "{owner} already has the label"
      :out_of_time => "the rest period would run past the last time that there is"
      :none_free(some(start)) => "no label is free until {start}"
      :none_free(none) => "no label is free, even with a later start"
    }
  }
}

// A search's latest time was before its earliest. An empty answer would pass for "nobody had it".
pub data BackwardSpan {}

BackwardSpan is Shown {
  fn text(self) -> Text { "the span's latest time is before its earliest" }
}

internal fn span_through<Time: Timeline>(earliest: Time?, latest: Time?) -> Span
    fails BackwardSpan {
  first = earliest?.tick() else Int.min_value()
  last = latest?.tick() else Int.max_value()
  if last < first { fail BackwardSpan {} }
  Span { first, last }
}

// Returns none if the period is empty.
internal fn span_until<Time: Timeline>(first: Int, end: Time?) -> Span? {
  limit = end?.tick() else return Span { first, last: Int.max_value() }
  if first < limit { Span { first, last: limit - 1 } } else { none }
}

internal fn pairing_of<Label: Copy, Owner: Copy, Time: Timeline>(
  label: Label,
  owner: Owner,
  span: Span,
) -> Pairing<Label, Owner, Time> {
  claim identical(result.label, label) and identical(result.owner, owner)
  claim result.start.tick() == span.first and last_tick(result.end) == span.last

  end: Time? = if span.last == Int.max_value() {
    none
  } else {
    time_of_stored_tick<Time>(span.last + 1)
  }

  Pairing { label, owner, start: time_of_stored_tick(span.first), end }
}

fn time_of_stored_tick<Time: Timeline>(tick: Int) -> Time {
  checked_from_tick<Time>(tick) else panic("each stored start and end came from a time")
}

pub spec fn last_tick<Time: Timeline>(end: Time?) -> Int {
  if end is some(time) { time.tick() - 1 } else { Int.max_value() }
}

pub spec fn is_between<Time: Timeline>(tick: Int, earliest: Time?, latest: Time?) -> Bool {
  not (earliest is some(first) and tick < first.tick())
    and not (latest is some(last) and last.tick() < tick)
}

pub spec fn overlaps<Label, Owner, Time: Timeline>(
  held: Pairing<Label, Owner, Time>,
  first: Int,
  last: Int,
) -> Bool {
  held.start.tick() <= last and first <= last_tick(held.end)
}

// Each pairing ends by the time that a later one starts, and two of the same pair never touch.
pub spec fn is_joined_and_in_order<Label: Equal, Owner: Equal, Time: Timeline>(
  history: [Pairing<Label, Owner, Time>],
) -> Bool {
  every j, later in history {
    every i in 0..j {
      spec earlier = history[i]
      spec gap = later.start.tick() - (last_tick(earlier.end) + 1)
      if earlier.label == later.label and earlier.owner == later.owner { gap > 0 } else { gap >= 0 }
    }
  }
}

// Whether a refusal's obstacle is the pairing that one of these labels has at a tick.
pub spec fn blames<Label: Equal, Owner, Time: Timeline>(
  refusal: Refusal<Label, Owner, Time>,
  labels: [Label],
  tick: Int,
) -> Bool {
  refusal.obstacle() is some(held) and labels.has(held.label) and overlaps(held, tick, tick)
}
