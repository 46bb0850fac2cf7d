#!/bin/sh
# Releases a program with a claim for each kind of label with each kind of time. It takes minutes, so
# run it by hand, from the project's top, after a change to a claim or a proof.
set -eu
. test/importers/app.sh

# Each kind also takes a turn as the owner.
owners=tags
for labels in ints bytes texts colors groups extensions tuples tags; do
  for time in Counted Shift Looped Nested; do release_kind "$labels" "$owners" "$time"; done
  owners=$labels
done
