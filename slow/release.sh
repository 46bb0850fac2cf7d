#!/bin/sh
# Releases more programs that have claims of their own. Run it by hand, from the project's top,
# after a change to a claim or a proof.
set -eu
. test/importers/app.sh

cp "$importers/every_call.txt" src/every_call.stet
for program in three_maps own_time odd_types; do
  with_claim < "$importers/$program.txt" | release "$program.txt, with a claim"
done

# This is outside README.md's limit, but it has always released, and so it still has to.
release "a claim about a correction, with one-byte labels" <<'END'
import local/tenure { TenureMap }
import time { Date }

fn mend(edit shirts: TenureMap<u8, Text, Date>, at: Date, to: Text) {
  claim if succeeds { shirts.owner_at(10, at) == to }

  _ = shirts.correct(10, at, to)
}

fn main() {
  day = Date { year: 2026, month: 1, day: 1 }
  var shirts = TenureMap<u8, Text, Date>.new(rest: 7)
  shirts.pair(10, "Ann", day)
  mend(edit shirts, day, "Anne")
}
END
