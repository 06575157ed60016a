#!/bin/sh
# Tests the output and exit codes of the built program, $PROGRAM. It runs in an empty folder.
set -eu

# Runs a command, saves what it prints in the files out and err, and checks its exit code.
expect_exit() {
  expected_code=$1
  shift
  code=0
  "$@" > out 2> err || code=$?
  if [ "$code" != "$expected_code" ]; then
    echo "$*: expected exit code $expected_code, but got $code: $(cat err)"
    exit 1
  fi
}

expect_text() {
  grep -qF -- "$2" "$1" || { echo "expected '$2' in $1, but got: $(cat "$1")"; exit 1; }
}

example="$(dirname "$0")/../examples/coax.draft"
expect_exit 0 "$PROGRAM" "$example"
expect_text out 'recess      socket  1.980  2.030     frozen'

{ cat "$example"; echo 'mate plug.tip socket.floor'; } > overconstrained
expect_exit 1 "$PROGRAM" overconstrained
expect_text err 'clearance air-gap has two competing chains'
test ! -s out

# A ring of 200,000 dimensions, and one more that hangs off it.
awk 'BEGIN {
  for (i = 0; i < 200000; i++) print "dimension d" i, "from p." i, "to p." (i + 1) % 200000, "frozen 1mm 1mm"
  print "dimension tail from p.0 to p.end frozen 1mm 1mm"
}' > ring
expect_exit 1 "$PROGRAM" ring
expect_text err 'dimension d199999 is on a loop: something else also joins p.199999 and p.0'
test "$(wc -l < err)" -eq 200000

# 2,000 dimensions that each have to grow, though all together may not.
awk 'BEGIN {
  print "curve c 10um=1"
  for (i = 0; i < 2000; i++) {
    print "dimension d" i, "from p." i, "to p." i + 1, "nominal 1mm curve c shift -3um 3um"
    print "clearance g" i, "from p." i, "to p." i + 1, "min 991um"
  }
  print "clearance all from p.0 to p.2000 max 2021999um"
}' > conflict
expect_exit 1 timeout 60 "$PROGRAM" conflict
expect_text err "can't be kept together: g0, g1, "
test "$(tr ',' '\n' < err | wc -l)" -eq 2001

# Two clearances hold a body tight, and each of many pins has a clearance by way of it. The
# arguments are the number of pins, their limits, and what dropping either of the two saves.
expect_body_first() {
  awk -v count="$1" -v limits="$2" 'BEGIN {
    print "curve turned 5um=0.90 10um=0.52 25um=0.24 50um=0.14"
    print "curve molded 10um=50 20um=20 100um=5"
    print "dimension body from plug.face to plug.seat nominal 8mm curve molded shift -200um 200um"
    print "clearance reach from plug.face to plug.seat min 7.98mm"
    print "clearance fit from plug.face to plug.seat max 8.02mm"
    for (i = 1; i <= count; i++) {
      print "dimension pin" i, "from plug.seat to plug.tip" i, "nominal 3mm curve turned"
      print "clearance tip" i, "from plug.face to plug.tip" i, limits
    }
  }' > pins
  expect_exit 0 timeout 60 "$PROGRAM" pins
  sed '1,/^clearance  *saved if dropped/d' out | head -2 | tr -s ' \n' ' ' > ranked
  expect_text ranked "reach $3 0.0000 fit $3 0.0000"
}

expect_body_first 500 'min 10.8mm max 11.2mm' 12.1875
expect_body_first 250 'min 10.9mm max 11.1mm' 2.8125

# 160,000 dimensions in one statistical chain with no room to spare. Rounding raises every center by
# 1.11 um, so most of them have to be narrowed, which mustn't take a pass for each. The argument
# sizes those with even numbers, and the rest are frozen.
expect_row_kept() {
  awk -v even="$1" 'BEGIN {
    print "curve c 10um=1"
    for (i = 0; i < 160000; i++) {
      print "dimension d" i, "from p." i, "to p." i + 1, i % 2 ? "frozen 996um 1016um" : even
    }
    print "clearance g from p.0 to p.160000 min 160956mm max 160964mm"
  }' > row
  expect_exit 0 "$PROGRAM" row --stacking statistical
  mv out plain
  expect_exit 0 timeout 60 "$PROGRAM" row --stacking statistical --inches
  sed '/^The same limits in inches$/,/^$/d' out | cmp - plain
  sed -n '/^The same limits in inches$/,/^$/p' out | awk '
    $2 == "p" { rows++; center += ($3 + $4) * 12700; squares += (($4 - $3) * 12700) ^ 2 }
    END { exit !(rows == 160000 && sqrt((center - 160960000) ^ 2) + sqrt(squares) <= 4000) }
  ' || { echo "the limits in inches lose the clearance"; exit 1; }
}

expect_row_kept 'frozen 996um 1016um'
expect_row_kept 'nominal 1006um curve c'
if grep -q '^d[0-9]*[13579] is narrowed' out; then echo "a frozen dimension is narrowed"; exit 1; fi

# 100,000 mates whose surfaces nothing else names. Warnings that can't be written change nothing.
awk 'BEGIN {
  print "dimension d from p.a to p.b frozen 1mm 1mm"
  for (i = 0; i < 100000; i++) print "mate p." i, "s." i
}' > mates
expect_exit 0 timeout 60 "$PROGRAM" mates
expect_text err 'line 100001: warning: no other line names s.99999'
test "$(wc -l < err)" -eq 200000
"$PROGRAM" mates > unwarned 2> /dev/full
cmp out unwarned

expect_exit 2 "$PROGRAM" missing
expect_text err 'no such file or folder'

expect_exit 0 "$PROGRAM" --help
expect_text out usage
