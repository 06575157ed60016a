#!/bin/sh
# Thousands of clearances that can't be kept together are all named, within a minute.
. "$(dirname "$0")/expect.sh"

# 2,000 dimensions that each have to grow, though all together may not.
awk 'BEGIN {
  print "curve c 10um=1"
  for (i = 0; i < 2000; i++) {
    print "dimension d" i, "from p." i, "to p." i + 1, "nominal 1mm curve c shift -3um 3um"
    print "clearance g" i, "from p." i, "to p." i + 1, "min 991um"
  }
  print "clearance all from p.0 to p.2000 max 2021999um"
}' > conflict
expect_exit 1 timeout 60 "$PROGRAM" conflict
expect_text err "can't be kept together: g0, g1, "
test "$(tr ',' '\n' < err | wc -l)" -eq 2001
