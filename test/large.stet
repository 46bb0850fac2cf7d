// Runs a million pairings through an optimized build, spread over many labels and then on just one.

import tenure { TenureMap }

type Tags = TenureMap<Int, Int, Int>
data WrongAnswer { about: Text }

fn check(is_right: Bool, about: Str) {
  if not is_right { fail WrongAnswer { about } }
}

// Hands each label to a new owner every 10 ticks.
fn run(label_count: Int, rounds: Int) {
  started = Clock.monotonic()
  var tags = Tags.new(rest: 2)
  for label in 0..label_count { tags.pair(label, label, 0) }
  for round in 1..rounds {
    for label in 0..label_count {
      start = tags.hand_over(label, to: round * label_count + label, at: round * 10)
      check(start == round * 10 + 2, "hand_over")
    }
  }

  for label in 0..label_count {
    for round in 0..rounds {
      owner = round * label_count + label
      check(tags.owner_at(label, round * 10 + 2) == owner, "owner_at")
      check(tags.label_at(owner, round * 10 + 9) == label, "label_at")
    }

    check(tags.possible_owners(label, none, none).size == rounds, "possible_owners")
  }

  check(tags.pairings().size == label_count * rounds, "pairings")
  Console.print("{label_count.with_noun("label", "labels")}: {Clock.monotonic() - started}")
  correct(edit tags, label_count, rounds, round: 0)
  correct(edit tags, label_count, rounds, round: rounds - 1)
}

// Puts each label's pairing of one round under a new owner. The earliest round has most to move.
fn correct(edit tags: Tags, label_count: Int, rounds: Int, round: Int) {
  started = Clock.monotonic()
  for label in 0..label_count {
    mistaken = round * label_count + label
    right = rounds * label_count + mistaken
    check(tags.correct(label, at: round * 10 + 9, to: right) == mistaken, "correct")
    check(tags.label_at(right, round * 10 + 2) == label, "the right owner")
    check(tags.owner_history(mistaken).is_empty(), "the mistaken owner")
  }

  Console.print("  correcting round {round}: {Clock.monotonic() - started}")
}

fn main() {
  run(label_count: 100_000, rounds: 10)
  run(label_count: 1, rounds: 1_000_000)
}
