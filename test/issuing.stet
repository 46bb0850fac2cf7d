// Checks that an issue from 10,000 labels takes milliseconds, and that one from a few labels takes
// microseconds, though they have two million pairings between them. Walking those would take
// longer.

import tenure { TenureMap }

type Tags = TenureMap<Int, Int, Int>
data WrongAnswer { job: Text }
data TooSlow { job: Text, took: Duration, limit: Duration }

const pairing_count = 2_000_000
const tries = 10

// Every label changes hands in each round, for a time that's scattered so that they need sorting.
fn stocked(label_count: Int, rounds: Int) -> Tags {
  var tags = Tags.new(rest: 7)
  for label in 0..label_count { tags.add_to_stock(label) }
  for round in 0..rounds {
    for label in 0..label_count {
      start = round * 1000
      tags.pair(label, (label + round) % label_count, start, start + 1 + label * 7919 % 900)
    }
  }

  tags
}

// Takes the best of several tries, so that a busy machine doesn't fail it.
fn time(job: Str, limit: Duration, is_right: fn(Int) -> Bool) {
  var took: Duration = 1h
  for attempt in 0..tries {
    started = Clock.monotonic()
    if not is_right(attempt) { fail WrongAnswer { job } }
    took = min(took, Clock.monotonic() - started)
  }

  Console.print("{job}: {took}")
  if took > limit { fail TooSlow { job, took, limit } }
}

fn run(label_count: Int, limit: Duration) {
  rounds = pairing_count / label_count
  var tags = stocked(label_count, rounds)
  now = rounds * 1000
  newcomer = -1

  time("listing {label_count}", limit, _ => {
    (tags.free_labels(newcomer, now) catch _ { return false }).size == label_count
  })

  time("finding none free of {label_count}", limit, _ => {
    _ = tags.issue(newcomer, 0) catch refusal { return refusal == :none_free(now - 1000 + 8) }
    false
  })

  time("issuing from {label_count}", limit, attempt => {
    label = tags.issue(attempt, now) catch _ { return false }
    tags.owner_at(label, now) == attempt
  })

  time("replacing from {label_count}", limit, attempt => {
    lost = tags.label_at(attempt, now) else return false
    label = tags.replace(lost, at: now + 1) catch _ { return false }
    label != lost and tags.owner_at(label, now + 1) == attempt
  })
}

fn main() {
  run(label_count: 10_000, limit: 50ms)
  run(label_count: 20, limit: 200us)
}
