// Puts pairings under their right owners, as an importer would.

import ./helpers { entered, held }

test "any time within a pairing corrects the whole of it" {
  var badges = entered([held(1, "Ann", 0, 20)])
  expect badges.correct(1, at: each(10, 0, 19), to: "Bob") == "Ann"
  expect badges.owner_at(1, 0) == "Bob" and badges.label_at("Bob", 0) == 1
  expect badges.owner_at(1, 19) == "Bob" and badges.label_at("Bob", 19) == 1
  expect badges.owner_at(1, 20) is none and badges.owner_history("Ann") == []
  expect badges == entered([held(1, "Bob", 0, 20)])
}

test "a pairing with no end is corrected for good" {
  var badges = entered([held(1, "ann", 5)])
  expect badges.correct(1, at: 1000, to: "Ann") == "ann"
  expect badges.owner_history("Ann") == [held(1, "Ann", 5)]
  expect badges.label_at("ann", 5) is none
}

test "a correction leaves the label's and the mistaken owner's other pairings alone" {
  var badges = entered([
    held(1, "Ann", 0, 10),
    held(1, "Bob", 30, 40),
    held(1, "Cy", 60),
    held(2, "Bob", 50, 55),
  ])

  expect badges.correct(1, at: 35, to: "Di") == "Bob"
  expect badges.possible_owners(1, 0, 100) == ["Ann", "Di", "Cy"]
  expect badges.owner_history("Bob") == [held(2, "Bob", 50, 55)]
}

test "a correction needs a pairing, and a different owner" {
  var badges = entered([held(1, "Ann", 0, 20)])
  expect badges.correct(1, at: 20, to: "Bob") fails :not_held(1)
  expect badges.correct(9, at: 10, to: "Bob") fails :not_held(9)
  expect badges.correct(1, at: 10, to: "Ann") fails :same_owner("Ann")
  expect badges == entered([held(1, "Ann", 0, 20)])
}

test "a retired label's pairing can be corrected, and the label stays retired" {
  var badges = entered([held(1, "Ann", 0)])
  badges.retire(1, at: 50)
  expect badges.correct(1, at: 10, to: "Bob") == "Ann"
  expect badges.owner_history("Bob") == [held(1, "Bob", 0, 50)]
  expect badges.retired_at(1) == 50 and badges.stock() == []
}

test "a correction is refused if the right owner has another label at any time in the pairing" {
  var badges = entered([held(1, "Ann", 10, 20), held(3, "Bob", 19), held(2, "Bob", 0, 11)])
  before = copy badges
  expect badges.correct(1, at: each(10, 15, 19), to: "Bob") fails :owner_taken(obstacle)
    and obstacle == held(2, "Bob", 0, 11)
  expect badges == before

  badges.release(2, at: 10)
  expect badges.correct(1, at: 15, to: "Bob") fails :owner_taken(obstacle)
    and obstacle == held(3, "Bob", 19)
}

test "a label has to have rested between a corrected pairing and the mistaken owner's others" {
  var badges = entered([held(1, "Ann", 0, 10), held(1, "Ann", 16, 20), held(1, "Ann", 27, 30)])
  before = copy badges
  expect badges.correct(1, at: 19, to: "Bob") fails :too_soon_after(obstacle)
    and obstacle == held(1, "Ann", 0, 10)
  expect badges.correct(1, at: 0, to: "Bob") fails :too_close_before(obstacle)
    and obstacle == held(1, "Ann", 16, 20)
  expect badges == before
  expect badges.correct(1, at: 27, to: "Bob") == "Ann"
}

test "two mistakes within a rest period are mended by withdrawing one first" {
  var badges = entered([held(1, "ann", 0, 10), held(1, "ann", 12, 20)])
  badges.release(1, at: 12)
  expect badges.correct(1, at: 0, to: "Ann") == "ann"
  badges.pair(1, "Ann", 12, 20)
  expect badges == entered([held(1, "Ann", 0, 10), held(1, "Ann", 12, 20)])
}

test "with no rest, a corrected pairing joins those that it touches, and they then go together" {
  var badges = entered([held(1, "Bob", 0, 10), held(1, "Ann", 10, 20), held(1, "Bob", 20)], rest: 0)
  expect badges.correct(1, at: 15, to: "Bob") == "Ann"
  expect badges.label_history(1) == [held(1, "Bob", 0)]
  expect badges.owner_history("Bob") == [held(1, "Bob", 0)]

  expect badges.correct(1, at: 15, to: "Ann") == "Bob"
  expect badges.pairings() == [held(1, "Ann", 0)]
}

test "a pairing that spans Int's range can be corrected at either end, whatever the rest" {
  (first, last) = (Int.min_value(), Int.max_value())
  var badges = entered([held(1, "Ann", first)], rest: each(0, 7, last))
  expect badges.correct(1, at: each(first, last), to: "Bob") == "Ann"
  expect badges.pairings() == [held(1, "Bob", first)]
}
