// The kinds of time that a map can be kept in.

pub module

import time { Date, DayNumber }

// A kind of time that moves in whole steps, called ticks. Dates, Moments and Ints are provided.
pub trait Timeline: Plain + Equal {
  // What a rest period is given as.
  type Length: Plain

  // Ticks have no gaps: the next time always has the next tick. Otherwise a rest is too short, and
  // one that ends in a gap is taken to run past the last time that there is.
  tick(self) -> Int uses nothing

  // Undoes `tick`, or returns none if no time has that tick. A time with another tick is a panic.
  from_tick(tick: Int) -> Self? uses nothing

  ticks_in(length: Self.Length) -> Int uses nothing
}

// Returns the time that has a tick, if there is one.
//
// Safeguard (test/release_without_claim.sh): this checks the answer, so `from_tick` needs no claim.
internal fn checked_from_tick<Time: Timeline>(tick: Int) -> Time? {
  claim if result is some(found) { found.tick() == tick } else { Time.from_tick(tick) is none }

  found = try Time.from_tick(tick)
  if found.tick() != tick { panic("a Timeline's `from_tick` undoes its `tick`") }
  found
}

// A tick is a day, and a length is a number of days.
pub Date is Timeline {
  Length = Int

  fn tick(self) -> Int { @day_number() }
  fn from_tick(tick: Int) -> Date? { Date.from_day_number(try DayNumber.of(tick)) }
  fn ticks_in(length: Int) -> Int { length }
}

// A tick is a microsecond.
pub Moment is Timeline {
  Length = Duration

  fn tick(self) -> Int { @micros() }
  fn from_tick(tick: Int) -> Moment? { Moment.checked_from_micros(tick) }
  fn ticks_in(length: Duration) -> Int { length.micros() }
}

// For any other count, such as seasons or sequence numbers.
pub Int is Timeline {
  Length = Int

  fn tick(self) -> Int { self }
  fn from_tick(tick: Int) -> Int? { tick }
  fn ticks_in(length: Int) -> Int { length }
}
