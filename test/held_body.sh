#!/bin/sh
# Among hundreds of linked clearances, the dearest two are ranked first, with exact figures.
. "$(dirname "$0")/expect.sh"

# Two clearances hold a body tight, and each of many pins has a clearance by way of it. The
# arguments are the number of pins, their limits, and what dropping either of the two saves.
expect_body_first() {
  awk -v count="$1" -v limits="$2" 'BEGIN {
    print "curve turned 5um=0.90 10um=0.52 25um=0.24 50um=0.14"
    print "curve molded 10um=50 20um=20 100um=5"
    print "dimension body from plug.face to plug.seat nominal 8mm curve molded shift -200um 200um"
    print "clearance reach from plug.face to plug.seat min 7.98mm"
    print "clearance fit from plug.face to plug.seat max 8.02mm"
    for (i = 1; i <= count; i++) {
      print "dimension pin" i, "from plug.seat to plug.tip" i, "nominal 3mm curve turned"
      print "clearance tip" i, "from plug.face to plug.tip" i, limits
    }
  }' > pins
  expect_exit 0 timeout 60 "$PROGRAM" pins
  sed '1,/^clearance  *saved if dropped/d' out | head -2 | tr -s ' \n' ' ' > ranked
  expect_text ranked "reach $3 0.0000 fit $3 0.0000"
}

expect_body_first 500 'min 10.8mm max 11.2mm' 12.1875
expect_body_first 250 'min 10.9mm max 11.1mm' 2.8125
