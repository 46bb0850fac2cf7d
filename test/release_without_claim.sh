#!/bin/sh
# Checks that a program with no claim releases, whatever its types and whichever calls it makes.
set -eu
. test/importers/app.sh

for name in one_pairing must_not_panic three_maps open_days; do
  program "$name" | release "$name"
done

for name in wide_weeks hours recursive_labels; do
  program "$name" | release "$name" 1
done
