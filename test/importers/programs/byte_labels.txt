// Issues a label that's a single byte.

import local/tenure { TenureMap }

fn main() {
  var shirts = TenureMap<u8, Text, Int>.new(rest: 7)
  shirts.add_to_stock(10)
  Console.print("{shirts.issue("Ann", 0)}")
}
