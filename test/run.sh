#!/bin/sh
# A quick try of the built program's output and exit codes.
. "$(dirname "$0")/expect.sh"

project="$(dirname "$0")/.."

# README.md's first two blocks are a draft and its report.
readme_block() {
  awk -v wanted="$1" '/^```/ { fences++; next } fences == 2 * wanted - 1' "$project/README.md"
}

readme_block 1 | cmp - "$project/examples/pin.draft"
expect_exit 0 "$PROGRAM" "$project/examples/pin.draft"
readme_block 2 | cmp - out

example="$project/examples/coax.draft"
expect_exit 0 "$PROGRAM" "$example"
expect_text out 'recess      socket  1.980  2.030     frozen'

{ cat "$example"; echo 'mate plug.tip socket.floor'; } > overconstrained
expect_exit 1 "$PROGRAM" overconstrained
expect_text err 'clearance air-gap has two competing chains'
test ! -s out

expect_exit 2 "$PROGRAM" missing
expect_text err 'no such file or folder'

expect_exit 0 "$PROGRAM" --help
expect_text out usage
