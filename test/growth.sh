#!/bin/sh
# Runs blocks through the built program, $PROGRAM, that each take it a few seconds, and that would
# take many minutes if the time grew with the cube of their size.
set -e

square='function box(left, top, right, bottom) {
  printf "p%d: %d,%d %d,%d %d,%d %d,%d\n", count++, left, top, right, top, right, bottom, left, bottom
}'

# The limit is on processor time, so that a busy machine doesn't fail the test.
expect_summary() {
  (ulimit -t 100; exec "$PROGRAM" "$1") > out || { echo "$1: failed, or took too long"; exit 1; }
  [ "$(head -n 1 out)" = "$2" ] || { echo "$1: expected '$2', but got: $(head -n 1 out)"; exit 1; }
}

# Any of 4,000 rows of bricks can be cut from the next.
awk "$square"' BEGIN {
  print "block 3 4000"
  for (y = 0; y < 4000; y++) { box(0, y, 1 + y % 2, y + 1); box(1 + y % 2, y, 3, y + 1) }
}' > bricks
expect_summary bricks 'Block 3 by 4000: 8,000 patches in 4,000 sections.'
