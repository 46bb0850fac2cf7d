#!/bin/sh
# Checks that a program with a claim releases, for each kind of label with each kind of time, and
# when it makes every call. Run it by hand, from the project's top.
set -eu
. test/importers/app.sh

for name in three_maps open_days odd_types; do
  program "$name" | with_claim | release "$name, with a claim"
done

# Each kind also takes a turn as the owner.
owners=tags
for labels in ints bytes texts colors groups extensions tuples tags; do
  for time in Counted Shift Looped Nested; do release_kind "$labels" "$owners" "$time"; done
  owners=$labels
done
