// What the tests share: a map whose times are whole numbers, and short ways to fill one.

import tenure { Pairing, TenureMap }

pub type Badges = TenureMap<Int, Text, Int>
pub type Held = Pairing<Int, Text, Int>

pub fn held(label: Int, owner: Str, start: Int, end: Int? = none) -> Held {
  Pairing { label, owner, start, end }
}

// Returns a map with a stock and some pairings.
pub fn stocked(labels: [Int], pairings: [Held] = [], rest: Int = 7) -> Badges {
  var badges = Badges.new(rest)
  for label in labels { badges.add_to_stock(label) }
  for next in pairings { badges.pair(next.label, next.owner, next.start, next.end) }
  badges
}

// Returns a map with some pairings and no stock.
pub fn entered(pairings: [Held], rest: Int = 7) -> Badges { stocked([], pairings, rest) }

// On day 30, badge 5 has never been used, 4 is still resting, and the others have rested.
pub fn front_desk() -> Badges {
  stocked(
    [5, 3, 1, 2, 4, 3],
    [held(1, "Ann", 0, 10), held(2, "Bob", 0, 20), held(3, "Cy", 0, 10), held(4, "Di", 0, 28)],
  )
}
