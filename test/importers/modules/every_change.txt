// Makes every change to a map of any kind, and prints how many pairings and retirements it has.

import local/tenure { TenureMap }
import local/tenure/timeline { Timeline }

pub fn at<Time: Timeline>(tick: Int) -> Time { Time.from_tick(tick) else panic("the ticks are near") }

pub fn make_every_change<Label: Key + Copy + Owned, Owner: Key + Copy + Owned, Time: Timeline>(
  labels: [Label],
  owners: [Owner],
  start: Time,
  rest: Time.Length,
) {
  var map = TenureMap<Label, Owner, Time>.new(rest)
  for label in labels { map.add_to_stock(label) }
  map.pair(labels[0], owners[0], start)
  _ = map.issue(owners[1], start)
  _ = map.hand_over(labels[0], to: owners[2], at: at(20))
  _ = map.swap(labels[0], labels[1], at(40))
  _ = map.correct(labels[0], start, to: owners[2])
  _ = map.replace(labels[1], at(60))
  map.release(labels[0], at(70))
  map.retire(labels[2], at(80))
  map.reinstate(labels[1])
  Console.print("{map.pairings().size} {map.retirements().size}")
}
