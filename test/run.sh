#!/bin/sh
# Mills the example with real processes, signals and files. It's stopped once and killed twice, and
# has to come out just as it does when nothing goes wrong. So do a piece whose tool breaks, one
# whose recess is taken again from its start, and one whose mill is ended in mid-run.
set -eu
. "$(dirname "$0")/shop.sh"
cp "$(dirname "$0")/../examples/reel-plate.job" 1.job

start_mill 1.job --speed 1000
finish 1.job undisturbed
mv piece expected
stop_mill

start_mill 1.job --speed 8
interrupt 1.job plate TERM 'cut z -4' 3
expect_exit 0 "$PROGRAM" status --journal plate
if grep 'not confirmed' out; then exit 1; fi
expect_exit 0 "$PROGRAM" plan --journal plate --out 2.job

interrupt 2.job plate KILL 'cut x 19' 137
expect_exit 0 "$PROGRAM" status --journal plate
grep -q 'sent but not confirmed' out
expect_exit 0 "$PROGRAM" plan --journal plate --out 3.job

# The whole operation is in the mill's buffer, so the mill finishes it alone.
interrupt 3.job plate KILL 'unrepeatable tap-right' 137
expect_exit 4 "$PROGRAM" plan --journal plate --out 4.job
expect_exit 0 "$PROGRAM" plan --journal plate --out 4.job --done tap-right
expect_exit 1 "$PROGRAM" feed 3.job --mill "$address" --journal plate
finish 4.job plate

cmp expected piece
test "$(grep -c '^unrepeatable' mill.out)" = 2
stop_mill

# This journal says that the whole job was done, but the new mill's stock is uncut.
start_mill 1.job --speed 1000
expect_exit 0 "$PROGRAM" broke 12 --journal undisturbed
expect_exit 4 "$PROGRAM" plan --journal undisturbed --out 5.job --redo tap-left
expect_exit 0 "$PROGRAM" plan --journal undisturbed --out 5.job --redo tap-left --redo tap-right
finish 5.job undisturbed
cmp expected piece
stop_mill

start_mill 1.job --speed 20
interrupt 1.job again KILL 'cut x 14' 137
cp -R again before
expect_exit 0 "$PROGRAM" plan --journal again --out 6.job --from 8
grep -q 'from line 9$' out
diff -r before again
finish 6.job again
cmp expected piece
stop_mill

start_mill 1.job --speed 20
"$PROGRAM" feed 1.job --mill "$address" --journal ended 2> feeder.err &
feeder=$!
wait_for mill.out '^cut x 14$' 1
stop_mill
expect_exit 3 wait "$feeder"
start_mill piece --speed 1000
expect_exit 0 "$PROGRAM" plan --journal ended --out 7.job
finish 7.job ended
cmp expected piece
stop_mill
