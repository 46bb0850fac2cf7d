#!/bin/sh
# Checks that a program with a claim releases, however little the prover can tell about its types.
set -eu
. test/importers/app.sh

release_kind groups bytes Looped
release_kind bytes texts Shift
release_kind colors tags Nested
release_kind tuples extensions Counted

# A user's release would have to prove each call of such a function, with all that leads up to it.
if grep -n '^ *proved require' "$package"/*.stet | grep -v '/proved\.stet:'; then exit 1; fi
