#!/bin/sh
# Checks README.md's limit on a program with claims: that each way of being outside it fails as it
# says, and releases once it's changed as it says. Run it by hand, from the project's top.
set -eu
. test/importers/app.sh

# Checks that the program on standard input isn't released, and that stet's report has some words.
refuse() {
  cat > src/main.stet
  if stet release > report.txt 2>&1; then echo "This releases now: $1"; exit 1; fi
  grep "$1" report.txt
}

with_claim > checked.txt <<'END'
import local/tenure { TenureMap }

fn check_sum(text: Str) -> Int {
  var sum = 0
  for at, byte in text.bytes { sum += Int(byte) * at }
  sum
}

type Code = Text where check_sum(it) % 7 == 0

fn main() {
  code: Code = "A"
  var tags = TenureMap<Code, Text, Int>.new(rest: 7)
  tags.pair(code, "Ann", 0)
  Console.print("{tags.pairings().size}")
}
END

refuse "deps/local.tenure/.*not proved" < checked.txt
sed 's/TenureMap<Code/TenureMap<Text/' checked.txt | release "a checked code, kept as plain text"
echo 1 | diff - released.txt

cat > account.txt <<'END'

type Group = member(u8) | team(List<Group>)
type Account { balance: Int }
  claim @balance >= 0
END

sed 's/TenureMap<Text/TenureMap<Group/; s/"A")/:member(1))/
  s/^  Console.print.*/  tags.pair(:member(2), "Bob", Hour { count: 1.0 })\
  _ = tags.replace(:member(2), Hour { count: 2.0 }) catch _ {}\
  account = Account { balance: tags.pairings().size }\
  Console.print("{account.balance}")/' "$importers/hours.txt" | cat - account.txt > mixed.txt

refuse "a gap in Stet" < mixed.txt
{
  sed 's/Account { balance: tags.pairings().size }/open(tags.pairings().size)/' mixed.txt
  echo 'fn open(balance: Size) -> Account { Account { balance } }'
} | release "a claimed value, built apart from the map"
echo 2 | diff - released.txt
