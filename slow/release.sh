#!/bin/sh
# Releases more programs that have claims of their own. It takes minutes, so run it by hand, from the
# project's top, after a change to a claim or a proof.
set -eu
. test/importers/app.sh

cp "$importers/every_call.txt" src/every_call.stet
with_claim three_maps.txt | release "every call, on three maps, with a claim"
with_claim odd_types.txt | release "every call, with unusual types and a claim"
