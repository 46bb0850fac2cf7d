#!/bin/sh
# Checks that programs which add the package can be released, and then give the same answers.
set -eu
. test/importers/app.sh

readme_example '# tenure' | release "README.md's first example"
diff - released.txt <<'END'
2026-03-17
Ann
Ann or Cy
the label is taken: Cy has 41 from 2026-03-17 onward
Di lost 42, and has 43
END

release "one pairing" <<'END'
import local/tenure { TenureMap }

fn main() {
  var badges = TenureMap<Int, Text, Int>.new(rest: 7)
  badges.pair(1, "Ann", 0)
}
END
