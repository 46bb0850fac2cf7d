# Makes a separate program that adds the package, for the script that sources this. A release of the
# package's own programs can pass while every user's fails, so only such a program shows that.
#
# Each file in programs/ can be its main.stet, and can import those in modules/. They end in .txt,
# since they only compile once they're copied there.

package=$PWD
importers=$package/test/importers
work=$(mktemp -d)
trap 'rm -rf "$work"' EXIT

stet new "$work/app" tool > /dev/null
cd "$work/app"
rm src/*
stet add "$package" local/tenure
for module in "$importers"/modules/*.txt; do cp "$module" "src/$(basename "$module" .txt).stet"; done

# Prints one of the files in programs/.
program() {
  cat "$importers/programs/$1.txt"
}

# Adds a claim to the program on standard input. Any claim at all makes a release prove the map's
# rules again, for the program's own types.
with_claim() {
  cat
  echo 'claim every size: Size { size / 2 <= size }'
}

# Releases the program on standard input, and checks that it prints just what its ordinary build
# does. It takes a title, and may take what the program has to print.
release() {
  echo "Releasing $1"
  cat > src/main.stet
  test -s src/main.stet
  stet release
  out/main > released.txt
  stet build
  tmp/main > built.txt
  diff built.txt released.txt
  if [ $# -gt 1 ]; then printf '%s\n' "$2" | diff - released.txt; fi
}

# Releases a program that has a claim, and makes every change to one kind of map. It takes three
# names from modules/kinds.txt: a list of labels, a list of owners and a type of time.
release_kind() {
  with_claim <<END | release "$1 for $2 in $3 time, with a claim" '6 1'
import ./every_change { at, make_every_change }
import ./kinds

fn main() { make_every_change(kinds.$1, kinds.$2, at<kinds.$3>(0), rest: 2) }
END
}
