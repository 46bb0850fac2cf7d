// Kinds of label, owner and time that the prover finds hard, and every change to a map of them.

import local/tenure { TenureMap }
import local/tenure/timeline { Timeline }

pub type Color = red | green | blue
pub type Group = member(u8) | team(List<Group>)
pub type Extension = Int where 100 <= it <= 999
pub data Tag { site: Text, number: u16? } where site.size < 10

pub const ints: List<Int> = [1, 2, 3]
pub const bytes: List<u8> = [1, 2, 3]
pub const texts: List<Text> = ["A", "B", "C"]
pub const colors: List<Color> = [:red, :green, :blue]
pub const groups: List<Group> = [:member(1), :team([]), :team([:member(1)])]
pub const extensions: List<Extension> = [101, 102, 103]
pub const tuples: List<(i8, Text?)> = [(1, none), (1, "A"), (2, "A")]
pub const tags: List<Tag> = texts.map(site => Tag { site, number: none })

pub type Counted = Int

// Its ticks and its rest may overflow.
pub type Shift = early(Int) | late(Int)

pub Shift is Timeline {
  Length = Int

  fn tick(self) -> Int { match self { :early(day) => day * 2; :late(day) => day * 2 + 1 } }
  fn ticks_in(length: Int) -> Int { length * 2 }
  fn from_tick(tick: Int) -> Shift? {
    if tick.floor_mod(2) == 0 { :early(tick.floor_div(2)) } else { :late(tick.floor_div(2)) }
  }
}

// They may panic or never end, in a loop.
pub data Looped { number: Int }

fn count_up(limit: Int) -> Int {
  if limit == -1 { panic("that can't be counted") }
  var count = 0
  while count != limit { count += 1 }
  count
}

pub Looped is Timeline {
  Length = Int

  fn tick(self) -> Int { count_up(@number) }
  fn ticks_in(length: Int) -> Int { count_up(length) }
  fn from_tick(tick: Int) -> Looped? { Looped { number: count_up(tick) } }
}

// The same, by recursion.
pub data Nested { number: Int }

fn count_down(left: Int) -> Int {
  if left == 0 { 0 } else { 1 + count_down(left - 1) }
}

pub Nested is Timeline {
  Length = Int

  fn tick(self) -> Int { count_down(@number) }
  fn ticks_in(length: Int) -> Int { count_down(length) }
  fn from_tick(tick: Int) -> Nested? { Nested { number: count_down(tick) } }
}

pub fn at<Time: Timeline>(tick: Int) -> Time { Time.from_tick(tick) else panic("the ticks are near") }

pub fn make_every_change<Label: Key + Copy + Owned, Owner: Key + Copy + Owned, Time: Timeline>(
  labels: [Label],
  owners: [Owner],
  start: Time,
  rest: Time.Length,
) {
  var map = TenureMap<Label, Owner, Time>.new(rest)
  for label in labels { map.add_to_stock(label) }
  map.pair(labels[0], owners[0], start)
  _ = map.issue(owners[1], start)
  _ = map.hand_over(labels[0], to: owners[2], at: at(20))
  _ = map.swap(labels[0], labels[1], at(40))
  _ = map.correct(labels[0], start, to: owners[2])
  _ = map.replace(labels[1], at(60))
  map.release(labels[0], at(70))
  map.retire(labels[2], at(80))
  map.reinstate(labels[1])
  Console.print("{map.pairings().size} {map.retirements().size}")
}
