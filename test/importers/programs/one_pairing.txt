// The least that a program can do with a map.

import local/tenure { TenureMap }

fn main() {
  var badges = TenureMap<Int, Text, Int>.new(rest: 7)
  badges.pair(1, "Ann", 0)
}
