#!/bin/sh
# Runs the README's first example, which has to work as it's shown.
set -eu
top="$(dirname "$0")/.."

# The example's fenced blocks are its script, its commands, the plan and some of the lettering list.
block() {
  awk -v wanted="$1" '/^```/ { fences++; next } fences == 2 * wanted - 1' "$top/README.md"
}

mkdir examples
cp "$top/examples/door.txt" examples
block 1 | diff - examples/door.txt

ln -s "$PROGRAM" pageturn
block 2 | grep -v '^stet build' | sh -e > printed 2>&1
block 3 | diff - printed

block 4 > shown
grep -A "$(($(wc -l < shown) - 1))" '^PAGE 1 ' issue-1/lettering-list.txt | diff shown -
