#!/bin/sh
# A very long statistical chain keeps its clearance in inches, within a minute.
. "$(dirname "$0")/expect.sh"

# 160,000 dimensions in one statistical chain with no room to spare. Rounding raises every center by
# 1.11 um, so most of them have to be narrowed, which mustn't take a pass for each. The argument
# sizes those with even numbers, and the rest are frozen.
expect_row_kept() {
  awk -v even="$1" 'BEGIN {
    print "curve c 10um=1"
    for (i = 0; i < 160000; i++) {
      print "dimension d" i, "from p." i, "to p." i + 1, i % 2 ? "frozen 996um 1016um" : even
    }
    print "clearance g from p.0 to p.160000 min 160956mm max 160964mm"
  }' > row
  expect_exit 0 "$PROGRAM" row --stacking statistical
  mv out plain
  expect_exit 0 timeout 60 "$PROGRAM" row --stacking statistical --inches
  sed '/^The same limits in inches$/,/^$/d' out | cmp - plain
  sed -n '/^The same limits in inches$/,/^$/p' out | awk '
    $2 == "p" { rows++; center += ($3 + $4) * 12700; squares += (($4 - $3) * 12700) ^ 2 }
    END { exit !(rows == 160000 && sqrt((center - 160960000) ^ 2) + sqrt(squares) <= 4000) }
  ' || { echo "the limits in inches lose the clearance"; exit 1; }
}

expect_row_kept 'frozen 996um 1016um'
expect_row_kept 'nominal 1006um curve c'
if grep -q '^d[0-9]*[13579] is narrowed' out; then echo "a frozen dimension is narrowed"; exit 1; fi
