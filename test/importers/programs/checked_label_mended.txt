// The same as checked_label.txt, but the map is given the plain type.

import local/tenure { TenureMap }
import ./code { Code }

fn main() {
  code: Code = "A"
  var tags = TenureMap<Text, Text, Int>.new(rest: 7)
  tags.pair(code, "Ann", 0)
  Console.print("{tags.pairings().size}")
}
