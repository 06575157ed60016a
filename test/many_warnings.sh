#!/bin/sh
# Every lone surface gets its warning, however many there are.
. "$(dirname "$0")/expect.sh"

# 100,000 mates whose surfaces nothing else names. Warnings that can't be written change nothing.
awk 'BEGIN {
  print "dimension d from p.a to p.b frozen 1mm 1mm"
  for (i = 0; i < 100000; i++) print "mate p." i, "s." i
}' > mates
expect_exit 0 timeout 60 "$PROGRAM" mates
expect_text err 'line 100001: warning: no other line names s.99999'
test "$(wc -l < err)" -eq 200000
"$PROGRAM" mates > unwarned 2> /dev/full
cmp out unwarned
