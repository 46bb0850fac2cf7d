// Checks that the time to enter a long history, or to load it once it's saved, doesn't grow much
// faster than the history does, whatever its shape. Machines differ, so the limit is a multiple of
// the time that an ordinary history takes here.

import tenure { Pairing, TenureMap }

type Tags = TenureMap<Int, Int, Int>
type Held = Pairing<Int, Int, Int>
data TooSlow { job: Text, limit: Duration, entered: Int }

const pairing_count = 500_000

// Labels go round a ring of owners. Each owner takes a label and gives it back `visits` times, and
// then it rests and moves on.
data Shape { labels: Int, owners: Int, visits: Int, rest: Int }

// Returns a shape's pairings, oldest first.
fn Shape.history(self) -> List<Held> {
  List.filled_by(pairing_count, count => {
    (round, label) = (count / @labels, count % @labels)
    moves = round / @visits
    start = round * 10 + moves * @rest
    Pairing { label, owner: (label + moves) % @owners, start, end: start + 5 }
  })
}

// Enters pairings in a new map, and gives up as soon as that has taken too long.
fn enter(job: Str, history: [Held], rest: Int, limit: Duration) -> Tags {
  started = Clock.monotonic()
  var tags = Tags.new(rest)
  for entered, held in history {
    tags.pair(held.label, held.owner, held.start, held.end)
    if Clock.monotonic() - started > limit { fail TooSlow { job, limit, entered } }
  }

  tags
}

fn main() {
  ordinary = Shape { labels: 1, owners: pairing_count, visits: 1, rest: 0 }
  started = Clock.monotonic()
  _ = enter("entering {ordinary}", ordinary.history(), ordinary.rest, limit: 10m)
  limit = (Clock.monotonic() - started) * 15

  for labels in [1, 2, 10] {
    for owners in [labels, pairing_count] {
      for visits in [1, pairing_count] {
        for rest in [0, 1_000_000_000] {
          shape = Shape { labels, owners, visits, rest }
          tags = enter("entering {shape}", shape.history(), rest, limit)
          _ = enter("loading {shape}", tags.pairings(), rest, limit)
        }
      }
    }
  }
}
