#!/bin/sh
# The mill is ended in the middle of the example, and a new one finishes its saved piece.
set -eu
. "$(dirname "$0")/shop.sh"
mill_example

start_mill 1.job --speed 20
"$PROGRAM" feed 1.job --mill "$address" --journal ended 2> feeder.err &
feeder=$!
wait_for mill.out '^cut x 14$' 1
stop_mill
expect_exit 3 wait "$feeder"
start_mill piece --speed 1000
expect_exit 0 "$PROGRAM" plan --journal ended --out 2.job
finish 2.job ended
cmp expected piece
stop_mill
