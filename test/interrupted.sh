#!/bin/sh
# The example's feeder is stopped once and killed twice. The piece has to come out just as it does
# when nothing goes wrong.
set -eu
. "$(dirname "$0")/shop.sh"
mill_example

start_mill 1.job --speed 8
interrupt 1.job plate TERM 'cut z -4' 3
expect_exit 0 "$PROGRAM" status --journal plate
if grep 'not confirmed' out; then exit 1; fi
expect_exit 0 "$PROGRAM" plan --journal plate --out 2.job

interrupt 2.job plate KILL 'cut x 19' 137
expect_exit 0 "$PROGRAM" status --journal plate
grep -q 'sent but not confirmed' out
expect_exit 0 "$PROGRAM" plan --journal plate --out 3.job

# The whole operation is in the mill's buffer, so the mill finishes it alone.
interrupt 3.job plate KILL 'unrepeatable tap-right' 137
expect_exit 4 "$PROGRAM" plan --journal plate --out 4.job
expect_exit 0 "$PROGRAM" plan --journal plate --out 4.job --done tap-right
expect_exit 1 "$PROGRAM" feed 3.job --mill "$address" --journal plate
finish 4.job plate

cmp expected piece
test "$(grep -c '^unrepeatable' mill.out)" = 2
stop_mill
