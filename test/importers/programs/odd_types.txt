// Uses maps whose labels, owners and times are unlike those that the package is proved with.

import json { Json }
import time { Date }
import ./every_call { make_every_call }
import ./kinds { Extension, Group, Hour }

data Tag is Json { site: Text, number: u16? }

Tag is Shown {
  fn text(self) -> Text { @site }
}

fn hour(number: Int) -> Hour { Hour { count: F64(number) } }

fn day(number: Int) -> Date {
  Date { year: 2026, month: 1, day: 1 }.plus_days(number) else panic("the days are near")
}

fn tag(site: Str) -> Tag { Tag { site, number: none } }

fn main() -> u8 {
  groups: [Group; 3] = [:member(1), :team([]), :team([:member(1)])]
  tags = [tag("north"), tag("south"), tag("west")]
  make_every_call<Group, Tag, Hour>(7.0, groups, tags, hour) catch _ { return 1 }
  make_every_call<Extension, u64, Date>(7, [101, 102, 103], [4, 5, 6], day) catch _ { return 2 }
  make_every_call<i8, u8, Int>(7, [1, 2, 3], [4, 5, 6], number => number) catch _ { return 3 }
  0
}
