// This file is only here for its proofs. The package's users can't import it.

import json
import time { Date }
import ./pairing { last_tick, overlaps }
import ./tenure { Pairing, Refusal, TenureMap }
import ./timeline { Timeline }

// The map stores ticks, so it relies on getting the same time back from one.
pub proof fn ticks_lose_nothing(date: Date, moment: Moment, number: Int) {
  claim Date.from_tick(date.tick()) == date
  claim Moment.from_tick(moment.tick()) == moment
  claim Int.from_tick(number.tick()) == number
}

pub proof fn ticks_keep_order(date: Date, other_date: Date, moment: Moment, other_moment: Moment) {
  claim (date < other_date) == (date.tick() < other_date.tick())
  claim (moment < other_moment) == (moment.tick() < other_moment.tick())
}

// The map's claims count a rest in ticks. That's as many days, or as long, as the user asked for.
pub proof fn rests_are_as_long_as_given(
  date: Date,
  days: Int,
  moment: Moment,
  later: Moment,
  number: Int,
) {
  claim if date.plus_days(days) is some(rested) {
    rested.tick() == date.tick() + Date.ticks_in(days)
  }

  claim later.tick() == moment.tick() + Moment.ticks_in(later - moment)
  claim number.tick() == number and Int.ticks_in(number) == number
}

// A pairing is read back from JSON just as it was written, with each kind of time.
pub proof fn json_loses_nothing(
  dated: List<Pairing<Int, Text, Date>>,
  timed: List<Pairing<Int, Text, Moment>>,
  counted: List<Pairing<Int, Text, Int>>,
) {
  claim json.try_decode<List<Pairing<Int, Text, Date>>>(json.encode(dated)) == dated
  claim json.try_decode<List<Pairing<Int, Text, Moment>>>(json.encode(timed)) == timed
  claim json.try_decode<List<Pairing<Int, Text, Int>>>(json.encode(counted)) == counted
}

// Loads a saved map in the way that README.md gives. Nothing is refused, lost or gained.
pub fn reloaded<Label: Key + Copy + Owned, Owner: Key + Copy + Owned, Time: Timeline>(
  map: TenureMap<Label, Owner, Time>,
  rest: Time.Length,
) -> TenureMap<Label, Owner, Time> fails Refusal<Label, Owner, Time> {
  require Time.ticks_in(rest) == map.rest_ticks
  claim succeeds and every label: Label, owner: Owner, tick: Int {
    result.pairs(label, owner, tick) == map.pairs(label, owner, tick)
  }

  loaded_from(map.pairings(), rest, map)
}

// The same for a map's pairings in any order, as a database might give them back.
fn loaded_from<Label: Key + Copy + Owned, Owner: Key + Copy + Owned, Time: Timeline>(
  saved: [Pairing<Label, Owner, Time>],
  rest: Time.Length,
  map: TenureMap<Label, Owner, Time>,
) -> TenureMap<Label, Owner, Time> fails Refusal<Label, Owner, Time> {
  require Time.ticks_in(rest) == map.rest_ticks
  proved require every held in saved { map.holds(held) }
  proved require saved.all_distinct(held => (held.label, held.start.tick()))
  proved require every label: Label, owner: Owner, tick: Int {
    if map.pairs(label, owner, tick) {
      any held in saved {
        held.label == label and held.owner == owner and overlaps(held, tick, tick)
      }
    }
  }

  claim succeeds and every label: Label, owner: Owner, tick: Int {
    result.pairs(label, owner, tick) == map.pairs(label, owner, tick)
  }

  var loaded = TenureMap<Label, Owner, Time>.new(rest)
  for at, next in saved {
    invariant every label: Label { loaded.retired_at(label) is none }
    invariant every label: Label, owner: Owner, tick: Int {
      loaded.pairs(label, owner, tick) == any held in saved[..at] {
        held.label == label and held.owner == owner and overlaps(held, tick, tick)
      }
    }

    prove every tick: Int {
      not (loaded.pairs(next.label, next.owner, tick) and overlaps(next, tick, tick))
    }

    prove every refusal: Refusal<Label, Owner, Time> {
      not loaded.is_cause(refusal, next.label, next.owner, next.start.tick(), last_tick(next.end))
    } by {
      nothing_refuses(map, loaded, next, refusal)
    }

    loaded.pair(next.label, next.owner, next.start, next.end)
  }

  loaded
}

// Part of a map has no cause to refuse one of the map's other pairings.
proof fn nothing_refuses<Label: Key + Copy + Owned, Owner: Key + Copy + Owned, Time: Timeline>(
  map: TenureMap<Label, Owner, Time>,
  loaded: TenureMap<Label, Owner, Time>,
  next: Pairing<Label, Owner, Time>,
  refusal: Refusal<Label, Owner, Time>,
) {
  require loaded.rest_ticks == map.rest_ticks, map.holds(next)
  require loaded.retired_at(next.label) is none
  require every label: Label, owner: Owner, tick: Int {
    if loaded.pairs(label, owner, tick) { map.pairs(label, owner, tick) }
  }

  require every tick: Int {
    not (loaded.pairs(next.label, next.owner, tick) and overlaps(next, tick, tick))
  }

  claim not loaded.is_cause(refusal, next.label, next.owner, next.start.tick(), last_tick(next.end))

  if refusal.obstacle() is some(held) and loaded.holds(held) {
    // Any conflict shows at an end of one of the two pairings.
    (first, last) = (next.start.tick(), last_tick(next.end))
    (held_first, held_last) = (held.start.tick(), last_tick(held.end))
    prove map.pairs(next.label, next.owner, first) and map.pairs(next.label, next.owner, last)
    prove loaded.pairs(held.label, held.owner, held_first)
      and loaded.pairs(held.label, held.owner, held_last)
    prove map.pairs(held.label, held.owner, held_first)
      and map.pairs(held.label, held.owner, held_last)
    if overlaps(held, first, last) {
      tick = max(first, held_first)
      prove loaded.pairs(held.label, held.owner, tick)
      prove map.pairs(held.label, held.owner, tick) and map.pairs(next.label, next.owner, tick)
      prove held.label != next.label and held.owner != next.owner
    }
  }
}
