// Has a claim about a correction, with labels that are single bytes.

import local/tenure { TenureMap }
import time { Date }

fn mend(edit shirts: TenureMap<u8, Text, Date>, at: Date, to: Text) {
  claim if succeeds { shirts.owner_at(10, at) == to }

  _ = shirts.correct(10, at, to)
}

fn main() {
  day = Date { year: 2026, month: 1, day: 1 }
  var shirts = TenureMap<u8, Text, Date>.new(rest: 7)
  shirts.pair(10, "Ann", day)
  mend(edit shirts, day, "Anne")
}
