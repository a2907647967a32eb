#!/bin/sh
# Runs blocks far larger than any quilter's through the built program, $PROGRAM.
set -eu
. "$(dirname "$0")/helpers.sh"

expect_summary() {
  expect_exit 0 "$PROGRAM" "$1" --html page
  expect_first_line out "$2"
}

# A grid has a great many ways to divide it. This one also reaches the largest coordinate.
draw 'BEGIN {
  print "block 1000000 1000000"
  for (x = 0; x < 1000000; x += 10000) for (y = 0; y < 1000000; y += 10000) box(x, y, x + 10000, y + 10000)
}' > grid
expect_summary grid 'Block 1000000 by 1000000: 10,000 patches in 100 sections.'

# A log cabin is one long section.
draw 'BEGIN {
  print "block 2500 2500"
  for (n = 2; n < 2500; n++) { box(n, 0, n + 1, n); box(0, n, n + 1, n + 1) }
}' > logs
{ cat logs; echo 'center: 0,0 2,0 2,2 0,2'; } > cabin
expect_exit 0 "$PROGRAM" cabin
expect_first_line out 'Block 2500 by 2500: 4,997 patches in 1 section.'

# Its innermost log can go first, and the next one can't.
expect_exit 0 "$PROGRAM" cabin --first p0
grep -q '^A1  *p0  *(place first)' out
expect_exit 2 "$PROGRAM" cabin --first p1
grep -q "\"p1\": section A can't be sewn" err

# Every log is too thin for its label, and the picture outgrows 100 sheets to hold them all.
expect_exit 2 "$PROGRAM" cabin --html page
grep -qx 'quilt: section A would spread over more than 100 sheets' err

# This cabin's moved labels take a grid of 90 sheets.
{ echo 'block 550 550'; sed -n '2,1097p' logs; tail -n 1 cabin; } > hut
expect_summary hut 'Block 550 by 550: 1,097 patches in 1 section.'
[ "$(grep '^<line' page | sort -u | wc -l)" -eq 1097 ]
grep -q '^A: [0-9]* sheets, ' out

# With a four-patch at its center, it's the deepest nest of joins.
draw 'BEGIN {
  count = 10000
  for (x = 0; x < 2; x++) for (y = 0; y < 2; y++) box(x, y, x + 1, y + 1)
}' | cat logs - > nest
expect_summary nest 'Block 2500 by 2500: 5,000 patches in 4,997 sections.'

# Naming the patch that's already first in every one of them changes nothing.
mv out usual
expect_exit 0 "$PROGRAM" nest $(awk '/\(place first\)/ { print "--first", $2 }' usual) --html named
cmp usual out
cmp page named

# With an inside corner there, just the two patches at the center are named.
{ cat logs; echo 'ell: 0,0 2,0 2,1 1,1 1,2 0,2'; echo 'inset: 1,1 2,1 2,2 1,2'; } > stuck
expect_exit 1 "$PROGRAM" stuck
grep -qx 'No straight line divides these patches: "ell", "inset"' err

# Four strips chase each other round a grid, so all 10,004 patches are one tangle.
draw 'BEGIN {
  print "block 102 102"
  for (x = 1; x <= 100; x++) for (y = 1; y <= 100; y++) box(x, y, x + 1, y + 1)
  box(0, 0, 101, 1); box(101, 0, 102, 101); box(1, 101, 102, 102); box(0, 1, 1, 102)
}' > framed
expect_exit 1 "$PROGRAM" framed
[ "$(grep '^No straight line' err | tr ',' '\n' | wc -l)" -eq 10004 ]
