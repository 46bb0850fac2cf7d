#!/bin/sh
# Tries programs that are outside README.md's limit on releasing. Run it by hand, from the project's
# top.
set -eu
. test/importers/app.sh

# Checks that the program on standard input isn't released, and that stet's report has some words.
refuse() {
  cat > src/main.stet
  if stet release > report.txt 2>&1; then echo "This releases now: $1"; exit 1; fi
  grep "$1" report.txt
}

# Each way of being outside it fails as README.md says, and releases once it's changed as it says.
program checked_label | with_claim | refuse "deps/local.tenure/.*not proved"
program checked_label_mended | with_claim | release checked_label_mended 1

program claimed_value | refuse "a gap in Stet"
program claimed_value_mended | release claimed_value_mended 2

# These have always released anyway, and so they still have to.
program claimed_correction | release claimed_correction
program claimed_issue | release claimed_issue 10
