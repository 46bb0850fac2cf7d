#!/bin/sh
# Releases more programs that have claims of their own. Run it by hand, from the project's top,
# after a change to a claim or a proof.
set -eu
. test/importers/app.sh

cp "$importers/every_call.txt" src/every_call.stet
for program in three_maps own_time odd_types; do
  with_claim < "$importers/$program.txt" | release "$program.txt, with a claim"
done
