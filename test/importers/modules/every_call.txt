// Makes every public call on a map of any kind, and prints each answer.

import json { Json }
import local/tenure { TenureMap }
import local/tenure/timeline { Timeline }

pub fn make_every_call<Label: Key + Copy + Owned + Shown + Json, Owner: Key + Copy + Owned + Shown + Json, Time: Timeline + Shown + Json>(
  rest: Time.Length,
  labels: [Label; 3],
  owners: [Owner; 3],
  at: fn(Int) -> Time,
) {
  [one, two, three] = labels
  [ann, bob, cy] = owners
  var map = TenureMap<Label, Owner, Time>.new(rest)
  for label in labels { map.add_to_stock(label) }
  Console.print("{map.stock()} {Time.ticks_in(map.rest)}")

  map.pair(one, ann, at(10))
  map.pair(one, ann, at(0), at(10))
  map.pair(one, bob, at(5)) catch refusal {
    Console.print("{refusal}")
    if refusal.obstacle() is some(held) { Console.print("{held}") }
  }

  Console.print("{map.free_labels(bob, at(0))} {map.issue(bob, at(0))}")
  Console.print("{map.hand_over(one, to: cy, at: at(20))} {map.swap(one, two, at(40))}")
  Console.print("{map.correct(one, at(0), to: cy)} {map.replace(two, at(60))}")
  _ = map.issue(ann, at(60)) catch refusal { Console.print("{refusal}") }

  map.release(one, at(70))
  map.retire(three, at(80))
  map.reinstate(two)
  if map.retired_at(three) is some(time) { Console.print("{time}") }
  if map.owner_at(one, at(0)) is some(owner) { Console.print("{owner}") }
  if map.label_at(bob, at(0)) is some(label) { Console.print("{label}") }

  Console.print("{map.possible_owners(one, at(0), none)} {map.possible_labels(cy, none, at(70))}")
  _ = map.possible_owners(one, at(1), at(0)) catch failure { Console.print("{failure}") }
  Console.print("{map.label_history(one)} {map.owner_history(cy)}")
  Console.print("{json.encode_deep(map.pairings())} {json.encode_deep(map.retirements())}")
}
