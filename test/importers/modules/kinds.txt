// Kinds of label, owner and time that the prover finds hard.

import json { Json }
import local/tenure/timeline { Timeline }

pub type Color = red | green | blue
pub type Group is Json = member(u8) | team(List<Group>)
pub type Extension = Int where 100 <= it <= 999
pub data Tag { site: Text, number: u16? } where site.size < 10

pub Group is Shown {
  fn text(self) -> Text {
    json.encode_deep(self) catch _ { "a large team" }
  }
}

pub const ints: List<Int> = [1, 2, 3]
pub const bytes: List<u8> = [1, 2, 3]
pub const texts: List<Text> = ["A", "B", "C"]
pub const colors: List<Color> = [:red, :green, :blue]
pub const groups: List<Group> = [:member(1), :team([]), :team([:member(1)])]
pub const extensions: List<Extension> = [101, 102, 103]
pub const tuples: List<(i8, Text?)> = [(1, none), (1, "A"), (2, "A")]
pub const tags: List<Tag> = texts.map(site => Tag { site, number: none })

pub type Counted = Int

// Its ticks and its rest may overflow.
pub type Shift = early(Int) | late(Int)

pub Shift is Timeline {
  Length = Int

  fn tick(self) -> Int { match self { :early(day) => day * 2; :late(day) => day * 2 + 1 } }
  fn ticks_in(length: Int) -> Int { length * 2 }
  fn from_tick(tick: Int) -> Shift? {
    if tick.floor_mod(2) == 0 { :early(tick.floor_div(2)) } else { :late(tick.floor_div(2)) }
  }
}

// They may panic or never end, in a loop.
pub data Looped { number: Int }

fn count_up(limit: Int) -> Int {
  if limit == -1 { panic("that can't be counted") }
  var count = 0
  while count != limit { count += 1 }
  count
}

pub Looped is Timeline {
  Length = Int

  fn tick(self) -> Int { count_up(@number) }
  fn ticks_in(length: Int) -> Int { count_up(length) }
  fn from_tick(tick: Int) -> Looped? { Looped { number: count_up(tick) } }
}

// The same, by recursion.
pub data Nested { number: Int }

fn count_down(left: Int) -> Int {
  if left == 0 { 0 } else { 1 + count_down(left - 1) }
}

pub Nested is Timeline {
  Length = Int

  fn tick(self) -> Int { count_down(@number) }
  fn ticks_in(length: Int) -> Int { count_down(length) }
  fn from_tick(tick: Int) -> Nested? { Nested { number: count_down(tick) } }
}

// They're worked out from floats, and may panic.
pub data Hour is Json { count: F64 }

pub Hour is Shown {
  fn text(self) -> Text { "hour {@count}" }
}

pub Hour is Timeline {
  Length = F64

  fn tick(self) -> Int { @count.to_int() else panic("that isn't an hour") }
  fn from_tick(tick: Int) -> Hour? { Hour { count: F64(try u16.of(tick)) } }
  fn ticks_in(length: F64) -> Int { length.to_int() else panic("that isn't a rest") }
}
