#!/bin/sh
# Tests the output and exit codes of the built program, $PROGRAM. It runs in an empty folder.
set -eu
. "$(dirname "$0")/helpers.sh"

examples="$(dirname "$0")/../examples"
example="$examples/withdrawals.fees"

expect_exit 1 "$PROGRAM" check "$examples/short.fees"
diff "$examples/short.report" out

expect_exit 1 "$PROGRAM" check "$example"
diff "${example%.fees}.report" out

expect_exit 0 "$PROGRAM" explain "$example" 10,000
expect_text out 'margin -₦5.47'

expect_exit 1 "$PROGRAM" compare "$examples/today.fees" "$example" \
  --withdrawals "$examples/morning.txt" --average
diff "$examples/comparison.report" out

expect_exit 2 "$PROGRAM" explain missing 100
expect_text err 'no such file or folder'

if [ -w /dev/full ]; then
  expect_exit 3 sh -c '"$0" check "$1" > /dev/full' "$PROGRAM" "$example"
  expect_text err 'the output is incomplete'
  expect_exit 3 sh -c '"$0" compare "$1" "$1" > /dev/full' "$PROGRAM" "$example"
  expect_text err 'the output is incomplete'
fi

expect_exit 0 "$PROGRAM" --help
expect_text out usage
