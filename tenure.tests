import ./tests/helpers { Badges, entered, held }

test "a pairing includes its start and not its end, from both sides" {
  var badges = Badges.new(rest: 0)
  badges.pair(7, "Ann", 10, 20)
  badges.pair(7, "Bob", 20)
  expect badges.owner_at(7, 9) is none and badges.label_at("Ann", 9) is none
  expect badges.owner_at(7, 10) == "Ann" and badges.label_at("Ann", 10) == 7
  expect badges.owner_at(7, 19) == "Ann" and badges.label_at("Ann", 19) == 7
  expect badges.owner_at(7, 20) == "Bob" and badges.label_at("Ann", 20) is none
  expect badges.owner_at(8, 10) is none and badges.label_at("Cy", 10) is none
}

test "an overlap is refused, and names the pairing in its way" {
  var badges = Badges.new(rest: 0)
  badges.pair(7, "Ann", 10, 20)
  expect badges.pair(7, "Bob", 19) fails :label_taken(obstacle)
    and obstacle == held(7, "Ann", 10, 20)
  expect badges.pair(7, "Ann", 15, 25) fails :label_taken(_)
  expect badges.pair(8, "Ann", 0, 11) fails :owner_taken(obstacle)
    and obstacle == held(7, "Ann", 10, 20)
}

test "an empty or backward period is refused" {
  var badges = Badges.new(rest: 0)
  expect badges.pair(7, "Ann", 10, each(10, 9)) fails :empty_period
}

test "a period that ends at the last tick isn't mistaken for an open one" {
  var badges = Badges.new(rest: 0)
  badges.pair(7, "Ann", Int.min_value(), Int.max_value())
  expect badges.owner_at(7, Int.max_value()) is none
  badges.pair(7, "Bob", Int.max_value())
  expect badges.owner_at(7, Int.max_value()) == "Bob"
  expect badges.pairings()
    == [held(7, "Ann", Int.min_value(), Int.max_value()), held(7, "Bob", Int.max_value())]
}

test "the first tick there is can be searched, and is followed by a rest" {
  first = Int.min_value()
  var badges = Badges.new(rest: 3)
  badges.pair(7, "Ann", first, first + 1)
  expect badges.possible_owners(7, none, first) == ["Ann"]
  expect badges.pair(7, "Bob", first + each(1..=3)) fails :too_soon_after(_)
  badges.pair(7, "Bob", first + 4)
}

test "a label rests for exactly its rest period, on both sides of a pairing" {
  var badges = Badges.new(rest: 3)
  badges.pair(7, "Ann", 10, 20)
  ann = held(7, "Ann", 10, 20)
  expect badges.pair(7, "Bob", each(20, 22)) fails :too_soon_after(obstacle) and obstacle == ann
  expect badges.pair(7, "Cy", 0, each(8, 10)) fails :too_close_before(obstacle) and obstacle == ann
  badges.pair(7, "Bob", 23)
  badges.pair(7, "Cy", 0, 7)
}

test "a resting label can go back to the same owner, and then rests afresh" {
  var badges = Badges.new(rest: 10)
  badges.pair(7, "Ann", 0, 2)
  badges.pair(7, "Ann", 3, 5)
  expect badges.pair(7, "Bob", each(6, 14)) fails :too_soon_after(obstacle)
    and obstacle == held(7, "Ann", 3, 5)
}

test "an owner needs no rest between labels" {
  var badges = Badges.new(rest: 10)
  badges.pair(7, "Ann", 0, 5)
  badges.pair(8, "Ann", 5)
  expect badges.label_at("Ann", 5) == 8
}

test "the longest rest is still exact" {
  var badges = Badges.new(rest: Int.max_value())
  badges.pair(7, "Ann", Int.min_value(), -5)
  expect badges.pair(7, "Bob", Int.max_value() - 6) fails :too_soon_after(_)
  badges.pair(7, "Bob", Int.max_value() - 5)
}

test "an uncertain span lists each owner once, and includes both of its ends" {
  var badges = Badges.new(rest: 0)
  badges.pair(7, "Ann", 0, 10)
  badges.pair(7, "Bob", 15, 20)
  badges.pair(7, "Ann", 20)
  expect badges.possible_owners(7, 9, 15) == ["Ann", "Bob"]
  expect badges.possible_owners(7, 10, 14) == []
  expect badges.possible_owners(7, 20, 20) == ["Ann"]
  expect badges.possible_owners(7, 10, none) == ["Bob", "Ann"]
  expect badges.possible_owners(7, none, none) == ["Ann", "Bob"]
  expect badges.possible_owners(8, none, none) == []
}

test "an uncertain span works from the owner's side too" {
  var badges = Badges.new(rest: 0)
  badges.pair(8, "Ann", 0, 10)
  badges.pair(7, "Ann", 10)
  expect badges.possible_labels("Ann", 9, 10) == [8, 7]
  expect badges.possible_labels("Ann", none, 9) == [8]
}

test "a backward span isn't answered with an empty list" {
  badges = Badges.new(rest: 0)
  expect badges.possible_owners(7, 5, 4) fails BackwardSpan {}
  expect badges.possible_labels("Ann", 5, 4) fails BackwardSpan {}
}

test "a refusal's message names its obstacle" {
  var badges = Badges.new(rest: 3)
  badges.pair(7, "Ann", 10, 20)
  badges.pair(8, "Bob", 10)
  expect badges.pair(7, "Cy", 15) fails refusal
    and "{refusal}" == "the label is taken: Ann has 7 from 10 until 20"
  expect badges.pair(9, "Bob", 15) fails refusal
    and "{refusal}" == "the owner has another label: Bob has 8 from 10 onward"
  expect badges.pair(7, "Cy", 21) fails refusal
    and "{refusal}" == "the label would still be resting: Ann has 7 from 10 until 20"
  expect badges.pair(8, "Cy", 0, 9) fails refusal
    and "{refusal}" == "the label couldn't rest before its next owner: Bob has 8 from 10 onward"
}

test "a refusal with no obstacle says what was wrong" {
  var badges = Badges.new(rest: 3)
  badges.pair(7, "Ann", 10)
  expect badges.pair(8, "Bob", 10, 10) fails refusal
    and "{refusal}" == "the pairing wouldn't start before its end"
  expect badges.release(8, at: 15) fails refusal and "{refusal}" == "nobody has 8 at that time"
  expect badges.hand_over(7, to: "Ann", at: 15) fails refusal
    and "{refusal}" == "Ann already has the label"
  expect badges.hand_over(7, to: "Bob", at: Int.max_value()) fails refusal
    and "{refusal}" == "the rest period would run past the last time that there is"
}

test "a backward span's message says what was wrong" {
  badges = Badges.new(rest: 0)
  expect badges.possible_owners(7, 5, 4) fails problem
    and "{problem}" == "the span's latest time is before its earliest"
}

test "touching periods of the same pair become one, whatever the rest period" {
  var badges = Badges.new(rest: each(0, 3, 100))
  badges.pair(7, "Ann", 20)
  badges.pair(7, "Ann", 0, 10)
  expect badges.pairings() == [held(7, "Ann", 0, 10), held(7, "Ann", 20)]
  badges.pair(7, "Ann", 10, 20)
  expect badges.label_history(7) == [held(7, "Ann", 0)]
  expect badges.owner_history("Ann") == [held(7, "Ann", 0)]
}

test "a history is oldest first, however it was entered" {
  var badges = Badges.new(rest: 0)
  badges.pair(7, "Bob", 10)
  badges.pair(8, "Ann", 10)
  badges.pair(7, "Ann", 0, 10)
  expect badges.label_history(7) == [held(7, "Ann", 0, 10), held(7, "Bob", 10)]
  expect badges.owner_history("Ann") == [held(7, "Ann", 0, 10), held(8, "Ann", 10)]
  expect badges.label_history(9) == [] and badges.owner_history("Cy") == []
}

test "a release ends one pairing, and starts the label's rest" {
  var badges = Badges.new(rest: 3)
  badges.pair(7, "Ann", 0, 20)
  badges.pair(7, "Ann", 30)
  badges.release(7, at: 10)
  expect badges.owner_history("Ann") == [held(7, "Ann", 0, 10), held(7, "Ann", 30)]
  expect badges.release(7, at: 10) fails :not_held(7)
  expect badges.pair(7, "Bob", 12, 20) fails :too_soon_after(_)
  badges.pair(7, "Bob", 13, 20)
}

test "a pairing that's released at its start leaves no trace, and needs no rest" {
  var badges = Badges.new(rest: 3)
  badges.pair(7, "Ann", 10)
  badges.release(7, at: 10)
  expect badges == Badges.new(rest: 3)
}

test "a mistake that was joined to a true pairing is withdrawn by releasing and pairing again" {
  var badges = Badges.new(rest: 3)
  badges.pair(7, "Ann", 20)
  before = copy badges
  badges.pair(7, "Ann", 10, 20)
  badges.release(7, at: 10)
  expect badges.pairings() == []
  badges.pair(7, "Ann", 20)
  expect badges == before
}

test "a handover waits for the label to rest, and no longer" {
  rest = each(0, 3)
  var badges = Badges.new(rest)
  badges.pair(7, "Ann", 0, each(none, 11, 50))
  expect badges.hand_over(7, to: "Bob", at: 10) == 10 + rest
  expect badges.pairings() == [held(7, "Ann", 0, 10), held(7, "Bob", 10 + rest)]
}

test "a handover at a pairing's very start removes it, and still waits out the rest" {
  var badges = entered([held(1, "Ann", 10, 30)])
  expect badges.hand_over(1, to: "Bob", at: 10) == 17
  expect badges.pairings() == [held(1, "Bob", 17)]
}

test "a refused handover leaves the label with its owner" {
  var badges = Badges.new(rest: 3)
  badges.pair(7, "Ann", 0, 20)
  badges.pair(7, "Cy", 30)
  badges.pair(8, "Di", 0)
  before = copy badges
  expect badges.hand_over(7, "Bob", 10) fails :label_taken(obstacle)
    and obstacle == held(7, "Cy", 30)
  expect badges.hand_over(7, "Bob", 10, end: 28) fails :too_close_before(_)
  expect badges.hand_over(7, "Di", 10, end: 20) fails :owner_taken(obstacle)
    and obstacle == held(8, "Di", 0)
  expect badges.hand_over(7, "Bob", 10, end: 13) fails :empty_period
  expect badges.hand_over(7, "Ann", 10) fails :same_owner("Ann")
  expect badges.hand_over(7, "Bob", 20) fails :not_held(7)
  expect badges.hand_over(8, "Bob", Int.max_value() - 2) fails :out_of_time
  expect badges == before
  expect badges.hand_over(7, "Bob", 10, end: 27) == 13
}

test "a swap rests both labels, and each owner keeps their own end" {
  rest = each(0, 3)
  var badges = Badges.new(rest)
  badges.pair(7, "Ann", 0, 20)
  badges.pair(8, "Bob", 5)
  expect badges.swap(7, 8, at: 10) == 10 + rest
  expect badges.owner_history("Ann") == [held(7, "Ann", 0, 10), held(8, "Ann", 10 + rest, 20)]
  expect badges.owner_history("Bob") == [held(8, "Bob", 5, 10), held(7, "Bob", 10 + rest)]
}

test "a swap at a pairing's very start removes it, and still waits out the rest" {
  var badges = entered([held(1, "Ann", 10, 30), held(2, "Bob", 0, 40)])
  expect badges.swap(1, 2, at: 10) == 17
  expect badges.owner_history("Ann") == [held(2, "Ann", 17, 30)]
  expect badges.owner_history("Bob") == [held(2, "Bob", 0, 10), held(1, "Bob", 17, 40)]
}

test "with no rest, a second swap at the same time undoes the first" {
  var badges = Badges.new(rest: 0)
  badges.pair(7, "Ann", 0, 20)
  badges.pair(8, "Bob", 5)
  before = copy badges
  for _ in 0..2 { _ = badges.swap(7, 8, at: 10) }
  expect badges == before
}

test "if either half of a swap is refused, neither is made" {
  var badges = Badges.new(rest: 3)
  badges.pair(7, "Ann", 0, 20)
  badges.pair(7, "Cy", 30)
  badges.pair(8, "Bob", 0)
  before = copy badges
  (one, other) = each((7, 8), (8, 7))
  expect badges.swap(one, other, 10) fails refusal and refusal.obstacle() == held(7, "Cy", 30)
  expect badges.swap(one, other, 17) fails :empty_period
  expect badges.swap(one, other, 20) fails :not_held(7)
  expect badges.swap(7, 7, 10) fails :same_owner("Ann")
  expect badges == before
}

test "of several overlaps, the label's earliest is named, and then the owner's earliest" {
  var badges = Badges.new(rest: 0)
  badges.pair(7, "Cy", 40, 50)
  badges.pair(7, "Bob", 30, 40)
  badges.pair(9, "Ann", 20, 30)
  badges.pair(8, "Ann", 10, 20)
  expect badges.pair(7, "Ann", 15) fails :label_taken(obstacle)
    and obstacle == held(7, "Bob", 30, 40)
  expect badges.pair(7, "Ann", 15, 30) fails :owner_taken(obstacle)
    and obstacle == held(8, "Ann", 10, 20)
}

test "a rest period is named after any overlap, by its nearest earlier and then later pairing" {
  var badges = Badges.new(rest: 10)
  for start in [0, 4] { badges.pair(7, "Bob", start, start + 2) }
  for start in [20, 24] { badges.pair(7, "Cy", start, start + 2) }
  badges.pair(8, "Ann", 18, 19)
  expect badges.pair(7, "Ann", 8, 19) fails :owner_taken(obstacle)
    and obstacle == held(8, "Ann", 18, 19)
  expect badges.pair(7, "Ann", 8, 18) fails :too_soon_after(obstacle)
    and obstacle == held(7, "Bob", 4, 6)
  expect badges.pair(7, "Ann", 16, 18) fails :too_close_before(obstacle)
    and obstacle == held(7, "Cy", 20, 22)
}

test "if both halves of a swap are blocked, it names what blocks the first label's owner" {
  var badges = Badges.new(rest: 5)
  badges.pair(7, "Ann", 0, 22)
  badges.pair(7, "Ann", 23)
  badges.pair(8, "Bob", 0, 20)
  badges.pair(8, "Bob", 21)
  expect badges.swap(7, 8, at: 10) fails :label_taken(obstacle) and obstacle == held(8, "Bob", 21)
  expect badges.swap(8, 7, at: 10) fails :too_close_before(obstacle)
    and obstacle == held(7, "Ann", 23)
}

test "nobody is given a label at or after its retirement, until it's reinstated" {
  var badges = Badges.new(rest: 7)
  badges.pair(1, "Ann", 0)
  badges.pair(2, "Bob", 0)
  badges.retire(1, at: 50)
  expect badges.owner_at(1, 49) == "Ann" and badges.owner_at(1, 50) is none

  before = copy badges
  expect badges.pair(1, "Ann", 50) fails :retired(1, 50)
  expect badges.swap(1, 2, at: 20) fails :retired(1, 50)
  expect badges.hand_over(1, "Cy", at: 20) fails :retired(1, 50)
  expect badges == before
  expect badges.hand_over(1, "Cy", at: 20, end: 50) == 27

  badges.reinstate(1)
  expect badges.label_history(1) == [held(1, "Ann", 0, 20), held(1, "Cy", 27, 50)]
  expect badges.pair(1, "Di", 56) fails :too_soon_after(obstacle)
    and obstacle == held(1, "Cy", 27, 50)
  badges.pair(1, "Di", 57)
}

test "a later pairing stops a retirement, and of two retirements the earlier stays" {
  var badges = Badges.new(rest: 7)
  badges.pair(1, "Ann", 0, 20)
  badges.pair(1, "Bob", 40, 60)
  badges.pair(1, "Cy", 70)
  expect badges.retire(1, at: 10) fails :label_taken(obstacle)
    and obstacle == held(1, "Bob", 40, 60)
  expect badges.owner_at(1, 15) == "Ann" and badges.retired_at(1) is none

  badges.retire(1, at: 70)
  expect badges.owner_history("Cy") == []
  badges.retire(1, at: 90)
  expect badges.retired_at(1) == 70
  badges.retire(1, at: 50)
  expect badges.retired_at(1) == 50
  expect badges.pairings() == [held(1, "Ann", 0, 20), held(1, "Bob", 40, 50)]
}

test "a label that's reinstated can be retired again at a later time" {
  var badges = Badges.new(rest: 7)
  badges.retire(1, at: 50)
  badges.reinstate(1)
  badges.retire(1, at: 90)
  expect badges.pair(1, "Ann", 60, 91) fails :retired(1, 90)
  expect badges.pair(1, "Ann", 60, 90) succeeds
}

test "a retirement is named after an empty period, and before an overlap" {
  var badges = Badges.new(rest: 0)
  badges.pair(7, "Ann", 0, 20)
  badges.retire(7, at: 30)
  expect badges.pair(7, "Bob", 40, 40) fails :empty_period
  expect badges.pair(7, "Bob", 10, 31) fails refusal and "{refusal}" == "7 is retired from 30"
  expect badges.pair(7, "Bob", 10, 30) fails :label_taken(_)
  badges.pair(7, "Bob", 20, 30)
}

test "a swap names what blocks its first label's owner, be it a pairing or a retirement" {
  var badges = Badges.new(rest: 5)
  badges.pair(7, "Ann", 0, 22)
  badges.pair(8, "Bob", 0, 23)
  badges.pair(8, "Bob", 24)
  badges.retire(7, at: 22)
  expect badges.swap(7, 8, at: 10) fails :too_close_before(obstacle)
    and obstacle == held(8, "Bob", 24)
  expect badges.swap(8, 7, at: 10) fails :retired(7, 22)
}

test "a label can be retired at either end of Int's range" {
  at = each(Int.min_value(), Int.max_value())
  var badges = Badges.new(rest: 3)
  badges.pair(7, "Ann", Int.min_value())
  badges.retire(7, at)
  expect badges.owner_at(7, at) is none
  expect badges.pair(7, "Ann", at) fails :retired(7, time) and time == at
}
