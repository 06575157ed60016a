#!/bin/sh
# Allocates a draft far larger than a real connector's, with the built program, $PROGRAM. Then it
# stacks up the printed limits again, and checks that the cost is close to the least.
set -eu

# A row of 600 dimensions, with 300 overlapping clearances of three to nine dimensions each.
awk 'BEGIN {
  print "curve c0 5um=0.90 10um=0.52 25um=0.24 50um=0.14 100um=0.10"
  print "curve c1 5um=2.00 15um=1.90 16um=0.60 60um=0.12 200um=0.08"
  print "curve c2 2um=1.40 5um=0.62 10um=0.35 20um=0.25 10mm=0.01"
  for (i = 0; i < 600; i++) {
    curve = i % 50 == 0 ? 2 : i % 3 % 2
    printf "dimension d%d from p.%d to p.%d nominal 1mm curve c%d\n", i, i, i + 1, curve
  }
  for (i = 0; i < 300; i++) {
    count = 3 + i % 7
    from = i * 2 + count > 600 ? 600 - count : i * 2
    most = count * 1000 + 60 + i * 37 % 90
    printf "clearance g%d from p.%d to p.%d max %dum\n", i, from, from + count, most
  }
}' > draft

for stacking in worst-case statistical; do
  "$PROGRAM" draft --stacking "$stacking" > report
  awk -v stacking="$stacking" '
    function fail(message) { print stacking ": " message; failed = 1; exit 1 }
    FILENAME == "report" && /^d[0-9]/ { tolerance[substr($1, 2)] = int(($4 - $3) * 500 + 0.5) }
    FILENAME == "report" && /^total/ { total = $2 }
    FILENAME == "report" && /^That is at most/ { gap = $5 }
    FILENAME == "draft" && /^clearance/ {
      from = substr($4, 3) + 0; to = substr($6, 3) + 0; room = $8 - (to - from) * 1000
      sum = 0; squares = 0
      for (i = from; i < to; i++) {
        if (tolerance[i] < 2) fail("d" i " has no tolerance")
        sum += tolerance[i]; squares += tolerance[i] * tolerance[i]
      }
      if (stacking == "worst-case" ? sum > room : squares > room * room) fail($2 " is lost")
      checked++
    }
    END {
      if (failed) exit 1
      if (checked != 300) fail("only " checked " clearances were checked")
      if (!(total > 0) || gap > total / 100) fail("the cost, " total ", may be " gap " too high")
    }
  ' report draft
done
