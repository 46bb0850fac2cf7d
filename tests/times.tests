// Uses the map with each kind of time, as an importer would.

import sim
import tasks
import tenure { Pairing, TenureMap }
import time { Date }
import tenure/timeline { Timeline }

test "a rest between Moments is exact to the microsecond" {
  var tags = TenureMap<Text, Text, Moment>.new(rest: 90m)
  noon = Moment.epoch() + 12h
  tags.pair("A3", "otter", Moment.epoch(), noon)
  expect tags.pair("A3", "heron", noon + 90m - 1us) fails :too_soon_after(_)
  tags.pair("A3", "heron", noon + 90m)
  expect tags.possible_owners("A3", noon - 1us, noon + 90m) == ["otter", "heron"]
}

test "a handover can reach the calendar's last day, and not pass it" {
  var badges = TenureMap<Int, Text, Date>.new(rest: 1)
  last = Date { year: 9999, month: 12, day: 31 }
  badges.pair(7, "Ann", Date { year: 0, month: 1, day: 1 })
  expect badges.hand_over(7, "Bob", at: last) fails :out_of_time
  expect badges.hand_over(7, "Bob", at: Date { ..last, day: 30 }) == last
  expect badges.owner_history("Bob") == [Pairing { label: 7, owner: "Bob", start: last }]
}

test "an issue's earliest start can be the calendar's last day, and not pass it" {
  var badges = TenureMap<Int, Text, Date>.new(rest: 1)
  first = Date { year: 0, month: 1, day: 1 }
  last = Date { year: 9999, month: 12, day: 31 }
  badges.add_to_stock(7)
  badges.pair(7, "Ann", first, Date { ..last, day: 30 })
  expect badges.issue("Bob", first) fails :none_free(start) and start == last
  badges.pair(7, "Ann", Date { ..last, day: 30 }, last)
  expect badges.issue("Bob", first) fails :none_free(none)
}

data Season { year: u16 }

Season is Timeline {
  Length = Int

  fn tick(self) -> Int { @year }
  fn from_tick(tick: Int) -> Season? { Season { year: try u16.of(tick) } }
  fn ticks_in(length: Int) -> Int { length }
}

test "a program can bring its own kind of time" {
  var shirts = TenureMap<u8, Text, Season>.new(rest: 1)
  shirts.pair(10, "Ann", Season { year: 2020 })
  expect shirts.hand_over(10, "Bob", Season { year: 2025 }) == Season { year: 2026 }
}

test "a negative rest panics" {
  sim.allow_panics(1)
  expect tasks.isolated(
    () => TenureMap<Int, Text, Int>.new(rest: -1).pairings()
  ) fails tasks.StopReport { reason: :panic, .. }
}

// Its ticks can't be turned back into times.
data FaultyTime { count: Int }

FaultyTime is Timeline {
  Length = Int

  fn tick(self) -> Int { @count }
  fn from_tick(_tick: Int) -> FaultyTime? { none }
  fn ticks_in(length: Int) -> Int { length }
}

test "a faulty kind of time panics, and doesn't drop a pairing from the list" {
  sim.allow_panics(1)
  var badges = TenureMap<Int, Text, FaultyTime>.new(rest: 0)
  badges.pair(7, "Ann", FaultyTime { count: 1 })
  expect tasks.isolated(() => badges.pairings()) fails tasks.StopReport { reason: :panic, .. }
}

// An odd tick comes back as the time after it.
data RoundedTime { count: Int }

RoundedTime is Timeline {
  Length = Int

  fn tick(self) -> Int { @count }
  fn from_tick(tick: Int) -> RoundedTime? { RoundedTime { count: tick.round_up(2) } }
  fn ticks_in(length: Int) -> Int { length }
}

test "a kind of time that gives back the wrong time panics, and doesn't move a date" {
  sim.allow_panics(1)
  var badges = TenureMap<Int, Text, RoundedTime>.new(rest: 0)
  badges.pair(7, "Ann", RoundedTime { count: 1 })
  expect tasks.isolated(() => badges.pairings()) fails tasks.StopReport { reason: :panic, .. }
}
