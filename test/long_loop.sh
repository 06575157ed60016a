#!/bin/sh
# Each dimension on a very long loop is named, and no other is.
. "$(dirname "$0")/expect.sh"

# A ring of 200,000 dimensions, and one more that hangs off it.
awk 'BEGIN {
  for (i = 0; i < 200000; i++) print "dimension d" i, "from p." i, "to p." (i + 1) % 200000, "frozen 1mm 1mm"
  print "dimension tail from p.0 to p.end frozen 1mm 1mm"
}' > ring
expect_exit 1 "$PROGRAM" ring
expect_text err 'dimension d199999 is on a loop: something else also joins p.199999 and p.0'
test "$(wc -l < err)" -eq 200000
