// A front desk hands out numbered badges, and later works out who an old door log was about.

import tenure { TenureMap }
import time { Date }

fn day(text: Str) -> Date { Date.parse(text) else panic("the demo's dates are valid") }

fn main() {
  // Badge numbers are Ints, and people are Texts. A badge rests for 7 days between owners.
  var badges = TenureMap<Int, Text, Date>.new(rest: 7)
  badges.pair(41, "Ann", day("2026-01-05"))
  badges.pair(42, "Bob", day("2026-02-02"))

  start = badges.hand_over(41, to: "Cy", at: day("2026-03-10"))
  Console.print("Ann hands in 41, and Cy can have it on {start}.")

  badges.pair(41, "Di", day("2026-03-11"), end: day("2026-03-13")) catch refusal {
    Console.print("Di can't borrow it, because {refusal}.")
  }

  swapped = badges.swap(41, 42, at: day("2026-06-01"))
  Console.print("Cy and Bob have each other's badges from {swapped}.")

  Console.print("On 1 April, 41 meant {badges.owner_at(41, day("2026-04-01")) else "nobody"}.")
  owners = badges.possible_owners(41, earliest: day("2026-03-01"), latest: day("2026-03-31"))
  Console.print("Some time in March, it meant {owners.join(" or ")}.")

  for pairing in badges.label_history(41) { Console.print("- {pairing}") }
}
