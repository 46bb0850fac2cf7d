// Uses a map with a kind of time whose code is right, but too hard for the prover to follow.

import json { Json }
import local/tenure/timeline { Timeline }
import ./every_call { make_every_call }

data OpenDay is Json { number: u16 }

OpenDay is Shown {
  fn text(self) -> Text { "day {@number}" }
}

fn is_open(number: Int) -> Bool { number % 7 < 5 and number % 30 != 0 }

OpenDay is Timeline {
  // A rest is given in weeks of five open days.
  Length = F64

  fn tick(self) -> Int {
    var count = 0
    for number in 0..Int(@number) { if is_open(number) { count += 1 } }
    count
  }

  fn from_tick(tick: Int) -> OpenDay? {
    var count = 0
    for number in 0..1000 {
      if not is_open(number) { continue }
      if count == tick { return OpenDay { number: u16(number) } }
      count += 1
    }

    none
  }

  fn ticks_in(length: F64) -> Int { (length * 5.0).to_int() else panic("that isn't a rest") }
}

fn day(tick: Int) -> OpenDay { OpenDay.from_tick(tick) else panic("the days are near") }

fn main() {
  make_every_call<u8, Text, OpenDay>(1.5, [1, 2, 3], ["Ann", "Bob", "Cy"], day)
}
