#!/bin/sh
# Releases each of README.md's examples as it stands there, and checks what it prints.
set -eu
. test/importers/app.sh

# Prints the Stet example that's under a heading of README.md.
example() {
  awk -v heading="$1" '
    $0 == heading { is_under = 1 }
    is_inside && /^```/ { exit }
    is_inside { print }
    is_under && /^```stet/ { is_inside = 1 }
  ' "$package/README.md"
}

printed='2026-03-17
Ann
Ann or Cy
the label is taken: Cy has 41 from 2026-03-17 onward
Di lost 42, and has 43'
example '# tenure' | release "the first example" "$printed"
example '# tenure' | with_claim | release "the first example, with a claim" "$printed"

# Under that first line, a release proves that no text can make a guard in `load` fail.
printed=$(cat <<'END'
"rest": can't be negative
"rest": can't be negative
{"rest":0,"stock":[],"retirements":[],"pairings":[]}
END
)
{
  echo 'must only panic explicitly'
  example '## Saving a map'
  program loading
} | release "save and load" "$printed"

printed='week 1, day 0'
example '## Your own kind of time' | release "working days" "$printed"
example '## Your own kind of time' | with_claim | release "working days, with a claim" "$printed"
