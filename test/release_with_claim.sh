#!/bin/sh
# Checks that programs with their own kind of time release, with a claim of their own or without.
set -eu
. test/importers/app.sh

# Releases the program on standard input both ways. Each has to print 1.
release_both_ways() {
  cat > program.txt
  release "$1" < program.txt
  echo 1 | diff - released.txt
  with_claim < program.txt | release "$1, with a claim"
  echo 1 | diff - released.txt
}

release_both_ways "working days whose tick may overflow" < "$importers/wide_weeks.txt"
release_both_ways "text labels and hours" < "$importers/hours.txt"
{
  sed 's/TenureMap<Text/TenureMap<Group/; s/"A")/:member(1))/' "$importers/hours.txt"
  echo 'type Group = member(u8) | team(List<Group>)'
} | release_both_ways "recursive labels and hours"
