// Issues a label that's a text, in a kind of time that may panic.

import local/tenure { TenureMap }
import ./kinds { Hour }

fn main() {
  var tags = TenureMap<Text, Text, Hour>.new(rest: 7.0)
  tags.add_to_stock("A")
  _ = tags.issue("Ann", Hour { count: 1.0 })
  Console.print("{tags.pairings().size}")
}
