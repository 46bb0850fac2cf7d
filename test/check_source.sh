#!/bin/sh
# Checks the package's own source for what could stop a user's release, whatever their types.
set -eu

fail() {
  echo "$1"
  exit 1
}

# No guard may need a claim to rule it out. `stet check` passes even if some do, but then it ends
# with "it didn't try 152 claims and 6 guards that need claims, which…". It has to name just claims.
report=$(stet check -v tenure.stet 2>&1) || fail "$report"
echo "$report" | grep "didn't try [0-9]* claims, which" || fail "A guard needs a claim: $report"

# A user's release would have to prove each call of a function that has a `proved require`, with all
# that leads up to it. Users don't build laws/.
if grep -n '^ *proved require' *.stet definitions/*.stet proofs/*.stet; then
  fail "Code that users build has a \`proved require\`."
fi

# The release scripts only find out about the calls that their programs make.
every_call=test/importers/modules/every_call.txt
for call in $(sed -n 's/^pub fn [A-Za-z]*\.\([a-z_]*\).*/\1/p' *.stet); do
  grep -q "\.$call(" "$every_call" || fail "Add $call to $every_call."
done
