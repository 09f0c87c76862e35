#!/bin/sh
# The example's feeder is killed in the recess, which is then taken again from its start.
set -eu
. "$(dirname "$0")/shop.sh"
mill_example

start_mill 1.job --speed 20
interrupt 1.job again KILL 'cut x 14' 137
cp -R again before
expect_exit 0 "$PROGRAM" plan --journal again --out 2.job --from 8
grep -q 'from line 9$' out
diff -r before again
finish 2.job again
cmp expected piece
stop_mill
