// Issues a label of a recursive type, in a kind of time that may panic.

import local/tenure { TenureMap }
import ./kinds { Group, Hour }

fn main() {
  var tags = TenureMap<Group, Text, Hour>.new(rest: 7.0)
  tags.add_to_stock(:member(1))
  _ = tags.issue("Ann", Hour { count: 1.0 })
  Console.print("{tags.pairings().size}")
}
