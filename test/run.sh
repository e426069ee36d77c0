#!/bin/sh
# Runs the built program, $PROGRAM, on the sample script and on real files and links.
set -eu
sample="$(dirname "$0")/../examples/keeper.txt"

expect_exit() {
  expected=$1
  shift
  code=0
  "$@" > stdout 2> stderr || code=$?
  [ "$code" = "$expected" ] || { echo "$*: exited with $code, not $expected: $(cat stderr)"; exit 1; }
}

expect_text() {
  grep -qF -- "$2" "$1" || { echo "expected '$2' in $1, but got: $(cat "$1")"; exit 1; }
}

expect_exit 0 "$PROGRAM" "$sample" --out issue/1
[ ! -s stderr ]
expect_text stdout '8 pages, 13 panels, 0 conflicts'
expect_text issue/1/artist-script.txt 'PAGES 6-7 (facing)'
expect_text issue/1/lettering-list.txt '2. TAM (shout): ***Put it out!***'

expect_exit 0 "$PROGRAM" - --out issue/1 --html < "$sample"
expect_text issue/1/lettering-list.html '<b><i>Put it out!</i></b>'

# A link doesn't let a document replace the script.
mkdir linked
cp "$sample" linked/mine.txt
ln -s mine.txt linked/artist-script.txt
expect_exit 2 "$PROGRAM" linked/mine.txt --out linked
cmp "$sample" linked/mine.txt

# Nor does giving the script as standard input.
mkdir redirected
cp "$sample" redirected/artist-script.txt
expect_exit 2 "$PROGRAM" - --out redirected < redirected/artist-script.txt
cmp "$sample" redirected/artist-script.txt

# Nor is a draft replaced through a link, though it has a mistake in it.
mkdir drafted
echo 'PANEL splsh' > drafted/mine.txt
ln -s mine.txt drafted/lettering-list.txt
expect_exit 2 "$PROGRAM" "$sample" --out drafted
expect_text stderr drafted/lettering-list.txt
expect_text drafted/mine.txt 'PANEL splsh'
[ ! -e drafted/artist-script.txt ]

printf 'PANEL reveal\n' > early.txt
expect_exit 1 "$PROGRAM" early.txt
expect_text stderr 'early.txt:1: conflict: this reveal opens page 1'

# A plan that can't be printed isn't taken for a clean one.
if [ -w /dev/full ]; then
  code=0
  "$PROGRAM" "$sample" > /dev/full 2> stderr || code=$?
  [ "$code" = 3 ]
  expect_text stderr 'standard output'
fi

# A warning that can't be printed doesn't change the exit code.
if [ -w /dev/full ]; then
  printf 'PANEL\n@A: m*therf*cker\n' | "$PROGRAM" - > stdout 2> /dev/full
fi
