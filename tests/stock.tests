// Lists and issues the labels in a stock, as an importer would.

import ./helpers { front_desk, held, stocked }

test "the stock keeps its order, and adding a label again changes nothing" {
  expect front_desk().stock() == [5, 3, 1, 2, 4]
}

test "an owner's own labels come first, then unused ones, then the longest rested" {
  badges = front_desk()
  expect badges.free_labels("Eve", 30) == [5, 3, 1, 2]
  expect badges.free_labels("Di", 30) == [4, 5, 3, 1, 2]
  expect badges.free_labels("Bob", 30) == [2, 5, 3, 1]
}

test "an owner's latest label comes first, unless somebody else has had it since" {
  first = each(0, Int.min_value())
  badges = stocked(
    [1, 2, 3, 4],
    [
      held(2, "Ann", first, first + 1),
      held(3, "Ann", 5, 10),
      held(1, "Ann", 10, 15),
      held(1, "Bob", 30, 35),
    ],
  )

  expect badges.free_labels("Ann", 50) == [3, 2, 4, 1]
}

test "a free label has time to rest before its next owner" {
  var badges = front_desk()
  badges.pair(5, "Fay", 45)
  expect badges.free_labels("Eve", 30, 38) == [5, 3, 1, 2]
  expect badges.free_labels("Eve", 30, 39) == [3, 1, 2]
}

test "a retired label is free only until its retirement, and keeps its place in the stock" {
  var badges = stocked([1, 2])
  badges.retire(1, at: 60)
  expect badges.free_labels("Eve", 30, 60) == [1, 2]
  expect badges.free_labels("Eve", 30, each(61, none)) == [2]
  badges.reinstate(1)
  expect badges.free_labels("Eve", 30) == [1, 2]
}

test "the list is refused for an empty period, or with the owner's earliest pairing in it" {
  badges = stocked([], [held(9, "Ann", 20, 30), held(8, "Ann", 10, 20)])
  expect badges.free_labels("Ann", 15, each(15, 14)) fails :empty_period
  expect badges.free_labels("Ann", 0) fails :owner_taken(obstacle)
    and obstacle == held(8, "Ann", 10, 20)
  expect badges.free_labels("Ann", 0, 10) == []
}

test "the longest rest is still exact for a free label" {
  last = Int.max_value()
  badges = stocked(
    [1, 2, 3],
    [held(1, "Ann", Int.min_value(), -5), held(2, "Bob", 0, 5), held(3, "Cy", last)],
    rest: last,
  )

  expect badges.free_labels("Eve", last - 6, last - 1) == []
  expect badges.free_labels("Eve", last - 5, last - 1) == [1]
}

test "an issue takes the first free label" {
  var badges = front_desk()
  expect badges.issue("Eve", 30) == 5
  expect badges.issue("Gus", 30) == 3
  expect badges.owner_history("Eve") == [held(5, "Eve", 30)]
  expect badges.owner_history("Gus") == [held(3, "Gus", 30)]
}

test "an issue is refused as the list is, and joins a pairing that it touches" {
  var badges = front_desk()
  badges.pair(5, "Fay", 45)
  expect badges.issue("Fay", 30, 30) fails :empty_period
  expect badges.issue("Fay", 30) fails :owner_taken(obstacle) and obstacle == held(5, "Fay", 45)
  expect badges.issue("Fay", 30, 45) == 5
  expect badges.owner_history("Fay") == [held(5, "Fay", 30)]
}

test "with no label free, an issue gives the earliest start that would get one" {
  var badges = stocked([1, 2], [held(1, "Ann", 0, 20), held(2, "Bob", 0, 15), held(9, "Cy", 0, 1)])
  expect badges.issue("Eve", 10) fails :none_free(22)
  expect badges.issue("Eve", 10, 23) fails refusal and "{refusal}" == "no label is free until 22"
  expect badges.issue("Eve", 10, 22) fails :none_free(none)
  expect badges.issue("Eve", 22) == 2
}

test "the earliest start is after all of a label's pairings, and not in a gap that's too short" {
  var badges = stocked([1], [held(1, "Ann", 0, 20), held(1, "Bob", 50, 60)])
  expect badges.issue("Eve", 10, 43) fails :none_free(27)
  expect badges.issue("Eve", 10, each(44, 55, 67)) fails :none_free(none)
  expect badges.issue("Eve", 10) fails :none_free(67)
  badges.retire(1, at: 100)
  expect badges.issue("Eve", 10) fails :none_free(none)
}

test "an empty stock has nothing to issue" {
  var badges = stocked([])
  expect badges.issue("Eve", 0) fails refusal
    and "{refusal}" == "no label is free, even with a later start"
}

test "the earliest start can be the last tick that there is, and not pass it" {
  last = Int.max_value()
  var badges = stocked([1], [held(1, "Ann", 0, last - 7)])
  expect badges.issue("Eve", 0) fails :none_free(start) and start == last
  badges.pair(1, "Ann", last - 7, last - 6)
  expect badges.issue("Eve", 0) fails :none_free(none)
}

test "a lost label is retired and replaced together, or not at all" {
  var badges = stocked([1, 2], [held(1, "Ann", 0, 100), held(2, "Bob", 0, 40)])
  expect badges.replace(2, at: 45) fails :not_held(2)
  expect badges.replace(1, at: 45) fails :none_free(47)
  expect badges.retired_at(1) is none and badges.owner_at(1, 99) == "Ann"

  expect badges.replace(1, at: 47) == 2
  expect badges.owner_history("Ann") == [held(1, "Ann", 0, 47), held(2, "Ann", 47, 100)]
  expect badges.retired_at(1) == 47
}

test "a replacement may be the owner's earlier label, and joins that pairing if it touches it" {
  badges = stocked([1, 2, 3], [held(2, "Ann", 0, 10), held(1, "Ann", 10, 30)])

  var lost_later = copy badges
  expect lost_later.replace(1, at: 12) == 2
  expect lost_later.owner_history("Ann")
    == [held(2, "Ann", 0, 10), held(1, "Ann", 10, 12), held(2, "Ann", 12, 30)]

  var lost_at_once = copy badges
  expect lost_at_once.replace(1, at: 10) == 2
  expect lost_at_once.owner_history("Ann") == [held(2, "Ann", 0, 30)]
  expect lost_at_once.retired_at(1) == 10
}

test "a replacement is refused as its retiring is, before it's refused as its issue is" {
  var badges = stocked([1], [held(1, "Ann", 0, 20), held(1, "Bob", 40)])
  expect badges.replace(1, at: 30) fails :not_held(1)
  expect badges.replace(1, at: 10) fails :label_taken(obstacle) and obstacle == held(1, "Bob", 40)
}

test "a lost label never replaces itself, and a refusal leaves its retirement as it was" {
  var badges = stocked([1], [held(1, "Ann", 0)], rest: 0)
  badges.retire(1, at: 50)
  expect badges.replace(1, at: each(0, 10)) fails :none_free(none)
  expect badges.retired_at(1) == 50
}

test "an unstocked label can be replaced, even at its pairing's very start" {
  var badges = stocked([1], [held(9, "Ann", 10)])
  expect badges.replace(9, at: 10) == 1
  expect badges.pairings() == [held(1, "Ann", 10)]
}
