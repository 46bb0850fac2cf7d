// Checks that the time to enter a long history doesn't grow much faster than the history does.
// Machines differ, so the limit is a multiple of the time that an ordinary history takes here.

import tenure { Pairing, TenureMap }

type Tags = TenureMap<Int, Int, Int>
type Held = Pairing<Int, Int, Int>
data TooSlow { job: Text, limit: Duration, entered: Int }

const pairing_count = 500_000

// Enters pairings in a new map, and gives up as soon as that has taken too long.
fn enter(job: Str, history: [Held], rest: Int, limit: Duration) -> Tags {
  started = Clock.monotonic()
  var tags = Tags.new(rest)
  for entered, held in history {
    tags.pair(held.label, held.owner, held.start, held.end)
    if Clock.monotonic() - started > limit { fail TooSlow { job, limit, entered } }
  }

  tags
}

fn visit(label: Int, owner: Int, start: Int) -> Held {
  Pairing { label, owner, start, end: start + 5 }
}

fn main() {
  ordinary = List.filled_by(pairing_count, round => visit(0, owner: round, start: round * 10))
  started = Clock.monotonic()
  _ = enter("an ordinary history", ordinary, rest: 0, limit: 10m)
  limit = (Clock.monotonic() - started) * 15

  returns = List.filled_by(pairing_count, round => visit(0, owner: 0, start: round * 10))
  _ = enter("one owner's returns", returns, rest: 1_000_000_000, limit)
}
