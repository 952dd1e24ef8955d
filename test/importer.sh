#!/bin/sh
# A program that imports the package proves some of its claims again, by themselves and without
# proofs/found/. If one of those fails there, that program can't be released.
set -e
package=$PWD
program=$(mktemp -d)
trap 'rm -rf "$program"' EXIT
cd "$program"
stet new . tool empty
stet add "$package" games/loot

# Prints README.md's nth example.
example() {
  awk -v wanted="$1" '/^```/ { on = /stet/ && ++seen == wanted; next } on' "$package/README.md"
}

example 1 > src/main.stet
stet prove --thorough

# Each argument is a call to try in a program of its own.
for call in "$@"; do
  {
    echo 'import games/loot'
    example 2
    echo 'fn main() {'
    case $call in image*) echo '  image = loot.Image.open(Random.bytes(99))' ;; esac
    case $call in *coins*) echo '  var coins = loot.Coins(SecureBits {})' ;; esac
    case $call in *bag*) echo '  var bag = loot.Bag()' ;; esac
    echo "  _ = $call"
    echo '}'
  } > src/main.stet
  stet prove --thorough
done
