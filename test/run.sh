#!/bin/sh
# Tests the output and exit codes of the built program, $PROGRAM. It runs in an empty folder.
set -eu
. "$(dirname "$0")/helpers.sh"

printf 'block 2 1\nleft: 0,0 1,0 1,1 0,1\nright: 1,0 2,0 2,1 1,1\n' > strips
expect_exit 0 "$PROGRAM" strips
expect_text out '2 patches in 1 section'

# The drawing may still be read when a name with a dash comes before it.
sed 's/^right/-right/' strips > dashed
expect_exit 0 "$PROGRAM" --first -right dashed
expect_text out 'A1  -right  (place first)'

printf 'block 2 2\nell: 0,0 2,0 2,1 1,1 1,2 0,2\ninset: 1,1 2,1 2,2 1,2\n' > inset
expect_exit 1 "$PROGRAM" < inset
expect_text err '"ell", "inset"'

expect_exit 2 "$PROGRAM" missing
expect_text err 'no such file or folder'

# A device is written to, and a folder or a named pipe is an error, without being read first.
expect_exit 0 "$PROGRAM" strips --html /dev/null
mkdir folder
expect_exit 3 "$PROGRAM" strips --html folder
mkfifo pipe
expect_exit 3 "$PROGRAM" strips --html pipe

if [ -w /dev/full ]; then
  expect_exit 3 sh -c '"$0" strips > /dev/full' "$PROGRAM"
  expect_text err 'the output is incomplete'
fi

expect_exit 0 "$PROGRAM" --help
expect_text out usage
