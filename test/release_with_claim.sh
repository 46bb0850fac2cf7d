#!/bin/sh
# Checks that a program with a claim releases, however little the prover can tell about its types.
# slow/release_every_kind.sh tries many more.
set -eu
. test/importers/app.sh

program byte_labels | with_claim | release "byte_labels, with a claim" 10
for name in wide_weeks hours recursive_labels; do
  program "$name" | with_claim | release "$name, with a claim" 1
done

release_kind groups bytes Looped
release_kind bytes texts Shift
release_kind colors tags Nested
release_kind tuples extensions Counted
