// Keeps a map in working days, numbered as README.md says.

import tenure { TenureMap }
import tenure/timeline { Timeline }

// `day` is from 0 for Monday to 4 for Friday.
data Workday { week: i32, day: Int } where 0 <= day <= 4

Workday is Timeline {
  Length = Int

  fn tick(self) -> Int { Int(@week) * 5 + @day }
  fn ticks_in(length: Int) -> Int { length }
  fn from_tick(tick: Int) -> Workday? {
    Workday { week: try i32.of(tick.floor_div(5)), day: tick.floor_mod(5) }
  }
}

type Badges = TenureMap<Int, Text, Workday>

test "a rest runs on past a weekend" {
  var badges = Badges.new(rest: 2)
  badges.add_to_stock(1)
  badges.pair(1, "Ann", Workday { week: 0, day: 0 }, Workday { week: 0, day: 4 })
  expect badges.issue("Bob", Workday { week: 0, day: 1 }) fails :none_free(start)
    and start == Workday { week: 1, day: 1 }
  expect badges.hand_over(1, "Bob", at: Workday { week: 0, day: 3 }) == Workday { week: 1, day: 0 }
}

type Count = Int where 0 <= it <= 12

fn Workday.after(self, count: Int) -> Workday {
  var (week, day) = (@week, @day)
  for _ in 0..count {
    (week, day) = if day == 4 { (week + 1, 0) } else { (week, day + 1) }
  }

  Workday { week, day }
}

test "a badge is free again after just its rest" (week: i8, wait: Count, kept: Count, rest: Count) {
  first = Workday { week, day: 0 }.after(wait)
  end = first.after(kept + 1)
  var badges = Badges.new(rest)
  badges.add_to_stock(1)
  badges.pair(1, "Ann", first, end)
  expect badges.issue("Bob", first) fails :none_free(start) and start == end.after(rest)
  expect badges.hand_over(1, "Bob", at: first.after(kept)) == first.after(kept + rest)
}
