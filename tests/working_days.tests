// Keeps a map in working days, numbered as README.md says.

import tenure { TenureMap }
import tenure/timeline { Timeline }

// `day` is from 0 for Monday to 4 for Friday.
data Workday { week: i32, day: Int } where 0 <= day <= 4

Workday is Timeline {
  Length = Int

  fn tick(self) -> Int { Int(@week) * 7 + @day }

  fn from_tick(tick: Int) -> Workday? {
    day = tick.floor_mod(7)
    if day > 4 { none } else { Workday { week: try i32.of(tick.floor_div(7)), day } }
  }

  fn ticks_in(length: Int) -> Int { length }
}

type Badges = TenureMap<Int, Text, Workday>

test "a rest runs on past a weekend" {
  var badges = Badges.new(rest: 2)
  badges.add_to_stock(1)
  badges.pair(1, "Ann", Workday { week: 0, day: 0 }, Workday { week: 0, day: 4 })
  expect badges.issue("Bob", Workday { week: 0, day: 1 }) fails :none_free(start)
    and start == Workday { week: 1, day: 1 }
  expect badges.hand_over(1, "Bob", at: Workday { week: 0, day: 3 }) == Workday { week: 1, day: 0 }
}
