// This file is only here for its proofs. The package's users can't import it.

import json
import time { Date }
import ./pairing { last_tick, overlaps }
import ./tenure { Pairing, Refusal, Retirement, TenureMap }
import ./timeline { Timeline }

// The map stores ticks, so it relies on getting the same time back from one.
pub proof fn ticks_lose_nothing(date: Date, moment: Moment, number: Int) {
  claim Date.from_tick(date.tick()) == date
  claim Moment.from_tick(moment.tick()) == moment
  claim Int.from_tick(number.tick()) == number
}

// The map's check of `from_tick` never fails for these kinds of time.
pub proof fn times_have_the_tick_asked_for(tick: Int) {
  claim if Date.from_tick(tick) is some(date) { date.tick() == tick }
  claim if Moment.from_tick(tick) is some(moment) { moment.tick() == tick }
  claim if Int.from_tick(tick) is some(number) { number.tick() == tick }
}

pub proof fn ticks_keep_order(date: Date, other_date: Date, moment: Moment, other_moment: Moment) {
  claim (date < other_date) == (date.tick() < other_date.tick())
  claim (moment < other_moment) == (moment.tick() < other_moment.tick())
}

// Each tick between two times is a time too. So if a rest ends on a tick that isn't one, as the
// claims about `:out_of_time` and `:none_free` allow, there's no later time either.
pub proof fn ticks_have_no_gaps(dates: (Date, Date), moments: (Moment, Moment), tick: Int) {
  claim if dates.0.tick() <= tick <= dates.1.tick() { Date.from_tick(tick) is not none }
  claim if moments.0.tick() <= tick <= moments.1.tick() { Moment.from_tick(tick) is not none }
  claim Int.from_tick(tick) is not none
}

// The map's claims count a rest in ticks. That's as many days, or as long, as the user asked for.
pub proof fn rests_are_as_long_as_given(
  date: Date,
  days: Int,
  moment: Moment,
  later: Moment,
  number: Int,
) {
  claim if date.plus_days(days) is some(rested) {
    rested.tick() == date.tick() + Date.ticks_in(days)
  }

  claim later.tick() == moment.tick() + Moment.ticks_in(later - moment)
  claim number.tick() == number and Int.ticks_in(number) == number
}

// A pairing is read back from JSON just as it was written, with each kind of time.
pub proof fn json_loses_nothing(
  dated: List<Pairing<Int, Text, Date>>,
  timed: List<Pairing<Int, Text, Moment>>,
  counted: List<Pairing<Int, Text, Int>>,
) {
  claim json.try_decode<List<Pairing<Int, Text, Date>>>(json.encode(dated)) == dated
  claim json.try_decode<List<Pairing<Int, Text, Moment>>>(json.encode(timed)) == timed
  claim json.try_decode<List<Pairing<Int, Text, Int>>>(json.encode(counted)) == counted
}

// So is a retirement.
pub proof fn json_loses_no_retirement(
  dated: List<Retirement<Int, Date>>,
  timed: List<Retirement<Int, Moment>>,
  counted: List<Retirement<Int, Int>>,
) {
  claim json.try_decode<List<Retirement<Int, Date>>>(json.encode(dated)) == dated
  claim json.try_decode<List<Retirement<Int, Moment>>>(json.encode(timed)) == timed
  claim json.try_decode<List<Retirement<Int, Int>>>(json.encode(counted)) == counted
}

// Loads all of a saved map in the way that README.md gives. Nothing is refused, lost or gained.
pub fn restored<Label: Key + Copy + Owned, Owner: Key + Copy + Owned, Time: Timeline>(
  map: TenureMap<Label, Owner, Time>,
) -> TenureMap<Label, Owner, Time> fails Refusal<Label, Owner, Time> {
  claim succeeds and identical(result.rest, map.rest) and result.stock() == map.stock()
  claim succeeds and every label: Label {
    result.retired_at(label)?.tick() == map.retired_at(label)?.tick()
  }

  claim succeeds and result.has_same_pairings(map)

  var loaded = TenureMap<Label, Owner, Time>.new(map.rest)
  stock = map.stock()
  for at, next in stock {
    invariant loaded.stock() == stock[..at] and identical(loaded.rest, map.rest)
    invariant every label: Label { loaded.retired_at(label) is none }
    invariant every label: Label, owner: Owner, tick: Int { not loaded.pairs(label, owner, tick) }

    loaded.add_to_stock(next)
  }

  retirements = map.retirements()
  for at, next in retirements {
    invariant loaded.stock() == stock and identical(loaded.rest, map.rest)
    invariant has_rules_from(loaded, map)
    invariant every retired in retirements[..at] { loaded.retired_at(retired.label) is not none }
    invariant every label: Label, owner: Owner, tick: Int { not loaded.pairs(label, owner, tick) }

    loaded.retire(next.label, next.at)
  }

  load_pairings(edit loaded, map.pairings(), map)
  loaded
}

// Loads a list of pairings that was saved by itself.
pub fn reloaded<Label: Key + Copy + Owned, Owner: Key + Copy + Owned, Time: Timeline>(
  map: TenureMap<Label, Owner, Time>,
  rest: Time.Length,
) -> TenureMap<Label, Owner, Time> fails Refusal<Label, Owner, Time> {
  require Time.ticks_in(rest) == map.rest_ticks
  claim succeeds and result.has_same_pairings(map)

  var loaded = TenureMap<Label, Owner, Time>.new(rest)
  load_pairings(edit loaded, map.pairings(), map)
  loaded
}

// Enters a map's pairings in one that has none. They can be in any order, as a database might give
// them back.
fn load_pairings<Label: Key + Copy + Owned, Owner: Key + Copy + Owned, Time: Timeline>(
  edit loaded: TenureMap<Label, Owner, Time>,
  saved: [Pairing<Label, Owner, Time>],
  map: TenureMap<Label, Owner, Time>,
) fails Refusal<Label, Owner, Time> {
  proved require has_rules_from(loaded, map)
  proved require every label: Label, owner: Owner, tick: Int {
    not loaded.pairs(label, owner, tick)
  }

  proved require every held in saved { map.holds(held) }
  proved require saved.all_distinct(held => (held.label, held.start.tick()))
  proved require every label: Label, owner: Owner, tick: Int {
    if map.pairs(label, owner, tick) {
      any held in saved {
        held.label == label and held.owner == owner and overlaps(held, tick, tick)
      }
    }
  }

  claim succeeds and loaded.has_same_pairings(map)
  claim differs_only_in_pairings(loaded, old loaded)

  spec before = loaded
  for at, next in saved {
    invariant differs_only_in_pairings(loaded, before)
    invariant every label: Label, owner: Owner, tick: Int {
      loaded.pairs(label, owner, tick) == any held in saved[..at] {
        held.label == label and held.owner == owner and overlaps(held, tick, tick)
      }
    }

    prove every tick: Int {
      not (loaded.pairs(next.label, next.owner, tick) and overlaps(next, tick, tick))
    }

    prove every refusal: Refusal<Label, Owner, Time> {
      not loaded.is_cause(refusal, next.label, next.owner, next.start.tick(), last_tick(next.end))
    } by {
      nothing_refuses(map, loaded, next, refusal)
    }

    loaded.pair(next.label, next.owner, next.start, next.end)
  }
}

// Whether a map has another's rest, and no retirement that the other doesn't.
spec fn has_rules_from<Label: Key + Copy + Owned, Owner: Key + Copy + Owned, Time: Timeline>(
  loaded: TenureMap<Label, Owner, Time>,
  map: TenureMap<Label, Owner, Time>,
) -> Bool {
  loaded.rest_ticks == map.rest_ticks and every label: Label {
    loaded.retired_at(label) is none
      or loaded.retired_at(label)?.tick() == map.retired_at(label)?.tick()
  }
}

spec fn differs_only_in_pairings<Label: Key + Copy + Owned, Owner: Key + Copy + Owned, Time: Timeline>(
  one: TenureMap<Label, Owner, Time>,
  other: TenureMap<Label, Owner, Time>,
) -> Bool {
  identical(one.rest, other.rest)
    and one.stock() == other.stock()
    and every label: Label { identical(one.retired_at(label), other.retired_at(label)) }
}

// Part of a map has no cause to refuse one of the map's other pairings.
proof fn nothing_refuses<Label: Key + Copy + Owned, Owner: Key + Copy + Owned, Time: Timeline>(
  map: TenureMap<Label, Owner, Time>,
  loaded: TenureMap<Label, Owner, Time>,
  next: Pairing<Label, Owner, Time>,
  refusal: Refusal<Label, Owner, Time>,
) {
  require has_rules_from(loaded, map), map.holds(next)
  require every label: Label, owner: Owner, tick: Int {
    if loaded.pairs(label, owner, tick) { map.pairs(label, owner, tick) }
  }

  require every tick: Int {
    not (loaded.pairs(next.label, next.owner, tick) and overlaps(next, tick, tick))
  }

  claim not loaded.is_cause(refusal, next.label, next.owner, next.start.tick(), last_tick(next.end))

  prove map.pairs(next.label, next.owner, last_tick(next.end))

  if refusal.obstacle() is some(held) and loaded.holds(held) {
    // Any conflict shows at an end of one of the two pairings.
    (first, last) = (next.start.tick(), last_tick(next.end))
    (held_first, held_last) = (held.start.tick(), last_tick(held.end))
    prove map.pairs(next.label, next.owner, first) and map.pairs(next.label, next.owner, last)
    prove map.pairs(held.label, held.owner, held_first)
      and map.pairs(held.label, held.owner, held_last)
    if overlaps(held, first, last) {
      tick = max(first, held_first)
      prove loaded.pairs(held.label, held.owner, tick)
      prove map.pairs(held.label, held.owner, tick) and map.pairs(next.label, next.owner, tick)
      prove held.label != next.label and held.owner != next.owner
    }
  }
}
