#!/bin/sh
# Adds the package to a new project, as README.md says to, and releases a program that uses it.
set -eu

package=$PWD
scratch=$(mktemp -d)
trap 'rm -rf "$scratch"' EXIT
stet new "$scratch/user" tool empty
cd "$scratch/user"
stet add "$package" local/bag

# Releases the program that's on standard input, and checks what it prints.
expect_release() {
  cat > src/main.stet
  stet release
  printed=$(out/main)
  [ "$printed" = "$1" ] || { echo "printed '$printed', and not '$1'"; exit 1; }
}

expect_release '["apple"]' <<'END'
import local/bag { Bag }
import unicode

fn main() {
  words = Bag<Text>.of(["Zebra", "apple"])
  top = words.most_common_with(1, (a, b) => (unicode.lower(a), a) < (unicode.lower(b), b))
  Console.print("{top.map(entry => entry.element)}")
}
END
