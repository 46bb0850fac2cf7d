// Has a claim about an issue, with labels that are single bytes.

import local/tenure { TenureMap }

fn welcome(edit shirts: TenureMap<u8, Text, Int>, player: Text, season: Int) -> u8 {
  claim if succeeds { shirts.owner_at(result, season) == player }

  shirts.issue(player, season)
}

fn main() {
  var shirts = TenureMap<u8, Text, Int>.new(rest: 7)
  shirts.add_to_stock(10)
  Console.print("{welcome(edit shirts, "Ann", 0)}")
}
