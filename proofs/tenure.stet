part of tenure

// Joining groups repeats nothing, if no group is taken twice and each item says which one it's in.
proof fn groups_stay_distinct<Group: Exact + Equal, Item: Exact>(
  groups: [Group],
  items_of: fn(Group) -> List<Item>,
  key: fn(Item) -> (Group, Int),
) {
  require groups.all_distinct(group => group)
  require every group in groups { items_of(group).all_distinct(key) }
  require every group in groups {
    every item in items_of(group) { key(item).0 == group }
  }

  claim groups.flat_map(items_of).all_distinct(key)

  if groups.last() is some(last) {
    earlier = groups[..groups.size - 1]
    groups_stay_distinct(earlier, items_of, key)
    prove every item in earlier.flat_map(items_of) { key(item).0 != last }
    prove identical(groups.flat_map(items_of), earlier.flat_map(items_of) + items_of(last))
  }
}
