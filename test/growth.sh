#!/bin/sh
# Runs blocks through the built program, $PROGRAM, that each take it a few seconds, and that would
# take minutes if the time grew with the cube of their size, or if each row took a full search.
set -eu
. "$(dirname "$0")/helpers.sh"

# The limit is on processor time, so that a busy machine doesn't fail the test.
run_with_limit() { (ulimit -t 100; exec "$PROGRAM" "$1" 2>&1); }

# Takes a drawing, its exit code and the first line that it prints.
expect_result() {
  expect_exit "$2" run_with_limit "$1"
  expect_first_line out "$3"
}

# Any of 4,000 rows of bricks can be cut from the next.
draw 'BEGIN {
  print "block 3 4000"
  for (y = 0; y < 4000; y++) { box(0, y, 1 + y % 2, y + 1); box(1 + y % 2, y, 3, y + 1) }
}' > bricks
expect_result bricks 0 'Block 3 by 4000: 8,000 patches in 4,000 sections.'

# One patch has 20,000 sides. Each of 2,000 cuts below it leaves 900 wedges to peel off it.
draw 'BEGIN {
  wedges = 900; top = 500000; bottom = top + 19100
  print "block", wedges, bottom + 2000
  for (y = bottom; y < bottom + 2000; y++) box(0, y, wedges, y + 1)
  for (x = 0; x < wedges; x++) {
    y = x * (x + 1) / 2
    printf "p%d: %d,%d %d,%d %d,%d\n", count++, x, y, wedges, y + x * (wedges - x), wedges, y + (x + 1) * (wedges - x)
  }
  printf "curve:"
  for (x = 0; x <= wedges; x++) printf " %d,%d", x, x * (x + 1) / 2
  printf " %d,%d", wedges, bottom
  for (y = bottom; y >= top; y--) printf " %d,%d", 1 + y % 2, y
  printf " 0,%d\nsaw: 0,%d", top, bottom
  for (y = bottom; y >= top; y--) printf " %d,%d", 1 + y % 2, y
  printf " 0,%d\n", top
}' > wedges
expect_result wedges 1 "quilt: this block can't be sewn with straight seams alone"

# Alone, this medallion takes all of the budgeted search's effort. Here it's each of 167 rows, and
# then each of 167 columns.
medallion=$(dirname "$0")/medallion.txt
expect_result "$medallion" 0 'Block 5185 by 5184: 60 patches in 32 sections.'
awk '/^block/ { height = $3; print "block", $2, 167 * height }
  /^p/ { for (row = 0; row < 167; row++) {
    printf "p%d:", count++
    for (i = 2; i <= NF; i++) { split($i, at, ","); printf " %d,%d", at[1], at[2] + row * height }
    print ""
  } }' "$medallion" > rows
expect_result rows 0 'Block 5185 by 865728: 10,020 patches in 5,344 sections.'
sed -E 's/([0-9]+),([0-9]+)/\2,\1/g; s/^block (.*) (.*)/block \2 \1/' rows > columns
expect_result columns 0 'Block 865728 by 5185: 10,020 patches in 5,344 sections.'
