// A map can be rebuilt from what's read out of it.

import ../pairing { last_tick, overlaps }
import ../tenure { Pairing, Refusal, TenureMap }
import ../timeline { Timeline }

// Loads all of a saved map in the way that README.md gives. Nothing is refused, lost or gained.
pub fn rebuild_whole_map<Label: Key + Copy + Owned, Owner: Key + Copy + Owned, Time: Timeline>(
  map: TenureMap<Label, Owner, Time>,
) -> TenureMap<Label, Owner, Time> fails Refusal<Label, Owner, Time> {
  claim succeeds and identical(result.rest, map.rest) and result.stock() == map.stock()
  claim succeeds and every label: Label {
    result.retired_at(label)?.tick() == map.retired_at(label)?.tick()
  }

  claim succeeds and result.has_same_pairings(map)

  var loaded = TenureMap<Label, Owner, Time>.new(map.rest)
  stock = map.stock()
  for at, next in stock {
    invariant loaded.stock() == stock[..at] and identical(loaded.rest, map.rest)
    invariant every label: Label { loaded.retired_at(label) is none }
    invariant every label: Label, owner: Owner, tick: Int { not loaded.pairs(label, owner, tick) }

    loaded.add_to_stock(next)
  }

  retirements = map.retirements()
  for at, next in retirements {
    invariant loaded.stock() == stock and identical(loaded.rest, map.rest)
    invariant has_rules_from(loaded, map)
    invariant every retired in retirements[..at] { loaded.retired_at(retired.label) is not none }
    invariant every label: Label, owner: Owner, tick: Int { not loaded.pairs(label, owner, tick) }

    loaded.retire(next.label, next.at)
  }

  load_pairings(edit loaded, map.pairings(), map)
  loaded
}

// Loads a list of pairings that was saved by itself.
pub fn rebuild_from_pairings<Label: Key + Copy + Owned, Owner: Key + Copy + Owned, Time: Timeline>(
  map: TenureMap<Label, Owner, Time>,
  rest: Time.Length,
) -> TenureMap<Label, Owner, Time> fails Refusal<Label, Owner, Time> {
  require Time.ticks_in(rest) == map.rest_ticks
  claim succeeds and result.has_same_pairings(map)

  var loaded = TenureMap<Label, Owner, Time>.new(rest)
  load_pairings(edit loaded, map.pairings(), map)
  loaded
}

// Enters a map's pairings in one that has none. They can be in any order, as a database might give
// them back.
fn load_pairings<Label: Key + Copy + Owned, Owner: Key + Copy + Owned, Time: Timeline>(
  edit loaded: TenureMap<Label, Owner, Time>,
  saved: [Pairing<Label, Owner, Time>],
  map: TenureMap<Label, Owner, Time>,
) fails Refusal<Label, Owner, Time> {
  proved require has_rules_from(loaded, map)
  proved require every label: Label, owner: Owner, tick: Int {
    not loaded.pairs(label, owner, tick)
  }

  proved require every held in saved { map.holds(held) }
  proved require saved.all_distinct(held => (held.label, held.start.tick()))
  proved require every label: Label, owner: Owner, tick: Int {
    if map.pairs(label, owner, tick) {
      any held in saved {
        held.label == label and held.owner == owner and overlaps(held, tick, tick)
      }
    }
  }

  claim succeeds and loaded.has_same_pairings(map)
  claim differs_only_in_pairings(loaded, old loaded)

  spec before = loaded
  for at, next in saved {
    invariant differs_only_in_pairings(loaded, before)
    invariant every label: Label, owner: Owner, tick: Int {
      loaded.pairs(label, owner, tick) == any held in saved[..at] {
        held.label == label and held.owner == owner and overlaps(held, tick, tick)
      }
    }

    prove every tick: Int {
      not (loaded.pairs(next.label, next.owner, tick) and overlaps(next, tick, tick))
    }

    prove every refusal: Refusal<Label, Owner, Time> {
      not loaded.is_cause(refusal, next.label, next.owner, next.start.tick(), last_tick(next.end))
    } by {
      nothing_refuses(map, loaded, next, refusal)
    }

    loaded.pair(next.label, next.owner, next.start, next.end)
  }
}

// Whether a map has another's rest, and no retirement that the other doesn't.
spec fn has_rules_from<Label: Key + Copy + Owned, Owner: Key + Copy + Owned, Time: Timeline>(
  loaded: TenureMap<Label, Owner, Time>,
  map: TenureMap<Label, Owner, Time>,
) -> Bool {
  loaded.rest_ticks == map.rest_ticks and every label: Label {
    loaded.retired_at(label) is none
      or loaded.retired_at(label)?.tick() == map.retired_at(label)?.tick()
  }
}

spec fn differs_only_in_pairings<Label: Key + Copy + Owned, Owner: Key + Copy + Owned, Time: Timeline>(
  one: TenureMap<Label, Owner, Time>,
  other: TenureMap<Label, Owner, Time>,
) -> Bool {
  identical(one.rest, other.rest)
    and one.stock() == other.stock()
    and every label: Label { identical(one.retired_at(label), other.retired_at(label)) }
}

// Part of a map has no cause to refuse one of the map's other pairings.
proof fn nothing_refuses<Label: Key + Copy + Owned, Owner: Key + Copy + Owned, Time: Timeline>(
  map: TenureMap<Label, Owner, Time>,
  loaded: TenureMap<Label, Owner, Time>,
  next: Pairing<Label, Owner, Time>,
  refusal: Refusal<Label, Owner, Time>,
) {
  require has_rules_from(loaded, map), map.holds(next)
  require every label: Label, owner: Owner, tick: Int {
    if loaded.pairs(label, owner, tick) { map.pairs(label, owner, tick) }
  }

  require every tick: Int {
    not (loaded.pairs(next.label, next.owner, tick) and overlaps(next, tick, tick))
  }

  claim not loaded.is_cause(refusal, next.label, next.owner, next.start.tick(), last_tick(next.end))

  prove map.pairs(next.label, next.owner, last_tick(next.end))

  if refusal.obstacle() is some(held) and loaded.holds(held) {
    // Any conflict shows at an end of one of the two pairings.
    (first, last) = (next.start.tick(), last_tick(next.end))
    (held_first, held_last) = (held.start.tick(), last_tick(held.end))
    prove map.pairs(next.label, next.owner, first) and map.pairs(next.label, next.owner, last)
    prove map.pairs(held.label, held.owner, held_first)
      and map.pairs(held.label, held.owner, held_last)
    if overlaps(held, first, last) {
      tick = max(first, held_first)
      prove loaded.pairs(held.label, held.owner, tick)
      prove map.pairs(held.label, held.owner, tick) and map.pairs(next.label, next.owner, tick)
      prove held.label != next.label and held.owner != next.owner
    }
  }
}
