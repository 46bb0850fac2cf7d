# Makes a separate program that adds the package, for the script that sources this. A release of the
# package's own programs can pass while every user's fails, so only such a program shows that.
#
# The programs beside this end in .txt, since they only compile once they're copied there.

package=$PWD
importers=$package/test/importers
work=$(mktemp -d)
trap 'rm -rf "$work"' EXIT

stet new "$work/app" tool > /dev/null
cd "$work/app"
rm src/*
stet add "$package" local/tenure

# Prints the Stet example that's under a heading of README.md.
readme_example() {
  awk -v heading="$1" '
    $0 == heading { is_under = 1 }
    is_inside && /^```/ { exit }
    is_inside { print }
    is_under && /^```stet/ { is_inside = 1 }
  ' "$package/README.md"
}

# Releases the program on standard input, and checks that it prints just what its ordinary build
# does. What it printed is left in released.txt.
release() {
  echo "Releasing $1"
  cat > src/main.stet
  stet release
  out/main > released.txt
  stet build
  tmp/main > built.txt
  diff built.txt released.txt
}

# Adds a claim to the program on standard input. Any claim at all makes a release prove the map's
# rules again, for the program's own types.
with_claim() {
  cat
  echo 'claim every size: Size { size / 2 <= size }'
}

# Releases a program that has a claim, and makes every change to one kind of map. It takes three
# names from kinds.txt: a list of labels, a list of owners and a type of time.
release_kind() {
  cp "$importers/kinds.txt" src/kinds.stet
  with_claim <<END | release "$1 for $2 in $3 time, with a claim"
import ./kinds

fn main() { kinds.make_every_change(kinds.$1, kinds.$2, kinds.at<kinds.$3>(0), rest: 2) }
END
  echo '6 1' | diff - released.txt
}
