// Facts that the map's own proofs use as steps. They promise nothing to its users.
// Before you change one, read "Safeguards" in AGENTS.md.

part of tenure

// Joining groups repeats nothing, if no group is taken twice and each item says which one it's in.
proof fn groups_stay_distinct<Group: Exact + Equal, Item: Exact>(
  groups: [Group],
  items_of: fn(Group) -> List<Item>,
  key: fn(Item) -> (Group, Int),
) {
  require groups.all_distinct(group => group)
  require every group in groups { items_of(group).all_distinct(key) }
  require every group in groups {
    every item in items_of(group) { key(item).0 == group }
  }

  claim groups.flat_map(items_of).all_distinct(key)

  if groups.last() is some(last) {
    earlier = groups[..groups.size - 1]
    groups_stay_distinct(earlier, items_of, key)
    prove identical(groups.flat_map(items_of), earlier.flat_map(items_of) + items_of(last))
  }
}

// A pairing that has a true reason to be refused isn't one that the map has room for.
proof fn causes_leave_no_room<Label: Key + Copy + Owned, Owner: Key + Copy + Owned, Time: Timeline>(
  map: TenureMap<Label, Owner, Time>,
  refusal: Refusal<Label, Owner, Time>,
  label: Label,
  owner: Owner,
  span: Span,
) {
  claim if map.is_cause(refusal, label, owner, span.first, span.last) {
    not map.accepts(label, owner, span.first, span.last)
  }

  if map.is_cause(refusal, label, owner, span.first, span.last)
      and refusal.obstacle() is some(held) {
    nearest = max(held.start.tick(), min(span.first, last_tick(held.end)))
    prove map.pairs(held.label, held.owner, nearest)
  }
}

// Applies the map's rule about rests to two ticks of one label.
proof fn owners_stay_apart<Label: Key + Copy + Owned, Owner: Key + Copy + Owned, Time: Timeline>(
  map: TenureMap<Label, Owner, Time>,
  label: Label,
  owner: Owner,
  tick: Int,
  other: Owner,
  later: Int,
) {
  claim if map.pairs(label, owner, tick) and map.pairs(label, other, later) and tick <= later {
    owner == other or later - tick > map.rest_ticks
  }

  // Safeguard (slow/release_outside_limit.sh): this step is for users' types, as is the lemma.
  prove every first: Int, last: Int, any_label: Label, one: Owner, next: Owner {
    if map.labels.has(any_label, one, first)
        and map.labels.has(any_label, next, last)
        and first <= last {
      one == next or last - first > map.rest_ticks
    }
  }
}

// The same, for a run of the label's stints.
proof fn stints_stay_apart<Label: Key + Copy + Owned, Owner: Key + Copy + Owned, Time: Timeline>(
  map: TenureMap<Label, Owner, Time>,
  label: Label,
  stints: [Stint<Owner>],
) {
  require is_in_order(stints), every stint in stints { map.labels.has_stint(label, stint) }
  claim every j in 0..stints.size {
    every i in 0..j {
      stints[i].partner == stints[j].partner
        or stints[j].span.first - stints[i].span.last > map.rest_ticks
    }
  } by {
    (earlier, later) = (stints[i], stints[j])
    owners_stay_apart(
      map, label, earlier.partner, earlier.span.last, later.partner, later.span.first,
    )
  }
}
