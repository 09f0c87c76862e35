#!/bin/sh
# The example's tool breaks at once, and a restart does all the lost work.
set -eu
. "$(dirname "$0")/shop.sh"
mill_example

# This journal says that the whole job was done, but the new mill's stock is uncut.
start_mill 1.job --speed 1000
expect_exit 0 "$PROGRAM" broke 12 --journal undisturbed
expect_exit 4 "$PROGRAM" plan --journal undisturbed --out 2.job --redo tap-left
expect_exit 0 "$PROGRAM" plan --journal undisturbed --out 2.job --redo tap-left --redo tap-right
finish 2.job undisturbed
cmp expected piece
stop_mill
