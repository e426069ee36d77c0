#!/bin/sh
# Plans far more than any comic holds, in the shapes that would show up quadratic work.
set -eu

# 100,000 panels, on ordinary pages and on the largest.
awk 'BEGIN { for (i = 1; i <= 100000; i++) {
  print (i % 5000 == 0 ? "PANEL spread reveal" : "PANEL"); print "Rain."; print "@A: line **" i "**"
} }' > long.txt
for limits in "" "--space 1000 --words 1000000000"; do
  "$PROGRAM" long.txt --out out $limits > plan
  tail -n 1 plan | grep -qF '100,000 panels, 0 conflicts'
  sed -n 's/^ *[0-9]*\. A: line \*\*\([0-9]*\)\*\*$/\1/p' out/lettering-list.txt > found
  seq 100000 | cmp - found
done

# One balloon of 300,000 lines.
awk 'BEGIN { print "PANEL"; print "@A:"; for (i = 0; i < 300000; i++) print "  *oh* no" }' > wordy.txt
code=0
"$PROGRAM" wordy.txt --out out --html > plan 2> errors || code=$?
[ "$code" = 1 ]
grep -qF '600000 spoken words' errors

# A caption as long, with a footnote mark at each end.
awk 'BEGIN {
  print "PANEL"; print "@CAPTION: *See"; for (i = 0; i < 300000; i++) print "  *oh* no"; print "  3.*"
}' > noted.txt
"$PROGRAM" noted.txt --out out --words 600002 > plan
grep -q '^    1\. CAPTION: \\\*See \*oh\* no .* no 3\.\\\*$' out/lettering-list.txt

# 200,000 warnings of two kinds, which have to be put in line order.
awk 'BEGIN { for (i = 0; i < 100000; i++) print "PANEL\n@A: f*c*k\n\n  Two." }' > warned.txt
"$PROGRAM" warned.txt > plan 2> errors
cut -d : -f 2 errors > found
seq 2 2 400000 | cmp - found

# A book of 500 pages and 2,500 panels, on ordinary pages and on the largest.
awk 'BEGIN { for (i = 1; i <= 2500; i++) {
  if (i % 250 == 1) print "SCENE " i
  print (i % 97 == 0 ? "PANEL reveal" : "PANEL"); print "@A: line " i
} }' > book.txt
grep -v SCENE book.txt > one-scene.txt
for script in book.txt one-scene.txt; do
  for limits in "" "--space 1000 --words 1000000000"; do
    "$PROGRAM" "$script" --pages 500 $limits > plan
    tail -n 1 plan | grep -qxF '500 pages, 2,500 panels, 0 conflicts'
  done
done

# A story that's far too long for the largest count.
code=0
"$PROGRAM" long.txt --pages 1000 > plan 2> errors || code=$?
[ "$code" = 1 ]
grep -qF 'the story needs at least 16,720 pages, but --pages is 1000' errors

# 100,000 hints, which are all tried against the count.
awk 'BEGIN { for (i = 0; i < 100000; i++) print "PANEL reveal" }' > hinted.txt
code=0
"$PROGRAM" hinted.txt --pages 1000 > plan 2> errors || code=$?
[ "$code" = 1 ]
[ "$(grep -c ': hint: add a panel' errors)" = 100000 ]
