// Uses a map with each kind of time that the package provides.

import time { Date }
import ./every_call { make_every_call }

fn day(number: Int) -> Date {
  Date { year: 2026, month: 1, day: 1 }.plus_days(number) else panic("the days are near")
}

fn hour(number: Int) -> Moment { Moment.epoch() + number * 1h }

fn main() -> u8 {
  names: [Text; 3] = ["Ann", "Bob", "Cy"]
  make_every_call<Int, Text, Date>(7, [1, 2, 3], names, day) catch _ { return 1 }
  make_every_call<Text, Text, Moment>(7h, ["A", "B", "C"], names, hour) catch _ { return 2 }
  make_every_call<Int, Int, Int>(7, [1, 2, 3], [4, 5, 6], number => number) catch _ { return 3 }
  0
}
