#!/bin/sh
# Checks that programs which add the package can be released, and then give the same answers.
set -eu
. test/importers/app.sh

# No guard may need the package's claims to rule it out, since a user's release can't count on them.
stet check -v "$package/tenure.stet" > guards.txt 2>&1
grep "didn't try [0-9]* claims, which" guards.txt || { cat guards.txt; exit 1; }

cat > first.txt <<'END'
2026-03-17
Ann
Ann or Cy
the label is taken: Cy has 41 from 2026-03-17 onward
Di lost 42, and has 43
END

readme_example '# tenure' | release "README.md's first example"
diff first.txt released.txt
readme_example '# tenure' | with_claim | release "README.md's first example, with a claim"
diff first.txt released.txt

release "one pairing" <<'END'
import local/tenure { TenureMap }

fn main() {
  var badges = TenureMap<Int, Text, Int>.new(rest: 7)
  badges.pair(1, "Ann", 0)
}
END

release "one pairing, which must not panic" <<'END'
must not panic

import local/tenure { TenureMap }

fn main() {
  var badges = TenureMap<Int, Text, Int>.new(rest: 7)
  badges.pair(1, "Ann", 0) catch _ {}
}
END

for call in $(sed -n 's/^pub fn [A-Za-z]*\.\([a-z_]*\).*/\1/p' "$package"/*.stet); do
  grep -q "\.$call(" "$importers/every_call.txt" || { echo "Add $call to every_call.txt"; exit 1; }
done

cp "$importers/every_call.txt" src/every_call.stet
release "every call, on three maps" < "$importers/three_maps.txt"
release "every call, with its own kind of time" < "$importers/own_time.txt"

with_claim <<'END' | release "an issue of a one-byte label, with a claim"
import local/tenure { TenureMap }

fn main() {
  var shirts = TenureMap<u8, Text, Int>.new(rest: 7)
  shirts.add_to_stock(10)
  Console.print("{shirts.issue("Ann", 0)}")
}
END

# Under that first line, a release proves that no text can make a guard in `load` fail.
{
  echo 'must only panic explicitly'
  readme_example '## Saving a map'
  cat "$importers/loading.txt"
} | release "README.md's save and load"
diff - released.txt <<'END'
"rest": can't be negative
"rest": can't be negative
{"rest":0,"stock":[],"retirements":[],"pairings":[]}
END

readme_example '## Your own kind of time' | release "README.md's working days"
echo 'week 1, day 0' | diff - released.txt
readme_example '## Your own kind of time' | with_claim | release "those working days, with a claim"
echo 'week 1, day 0' | diff - released.txt
