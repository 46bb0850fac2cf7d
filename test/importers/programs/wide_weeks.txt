// Issues a label in working days whose tick may overflow.

import local/tenure { TenureMap }
import local/tenure/timeline { Timeline }

data Workday { week: Int, day: Int } where 0 <= day <= 4

Workday is Timeline {
  Length = Int

  fn tick(self) -> Int { @week * 5 + @day }
  fn ticks_in(length: Int) -> Int { length }
  fn from_tick(tick: Int) -> Workday? { Workday { week: tick.floor_div(5), day: tick.floor_mod(5) } }
}

fn main() {
  var badges = TenureMap<Int, Text, Workday>.new(rest: 7)
  badges.add_to_stock(1)
  _ = badges.issue("Ann", Workday { week: 0, day: 0 })
  Console.print("{badges.pairings().size}")
}
