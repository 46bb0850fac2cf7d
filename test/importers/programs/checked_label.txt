// Gives the map a type of label that has a rule of its own.

import local/tenure { TenureMap }
import ./code { Code }

fn main() {
  code: Code = "A"
  var tags = TenureMap<Code, Text, Int>.new(rest: 7)
  tags.pair(code, "Ann", 0)
  Console.print("{tags.pairings().size}")
}
