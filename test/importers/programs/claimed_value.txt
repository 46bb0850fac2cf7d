// Builds a value whose type has a claim, in a function that calls the map.

import local/tenure { TenureMap }
import ./kinds { Group, Hour }

type Account { balance: Int }
  claim @balance >= 0

fn main() {
  var tags = TenureMap<Group, Text, Hour>.new(rest: 7.0)
  tags.add_to_stock(:member(1))
  _ = tags.issue("Ann", Hour { count: 1.0 })
  tags.pair(:member(2), "Bob", Hour { count: 1.0 })
  _ = tags.replace(:member(2), Hour { count: 2.0 }) catch _ {}
  account = Account { balance: tags.pairings().size }
  Console.print("{account.balance}")
}
