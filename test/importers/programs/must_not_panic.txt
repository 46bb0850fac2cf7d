// Its release has to rule out every panic in the calls that it makes, including the one in `new`.

must not panic

import local/tenure { TenureMap }

fn main() {
  var badges = TenureMap<Int, Text, Int>.new(rest: 7)
  badges.pair(1, "Ann", 0) catch _ {}
}
