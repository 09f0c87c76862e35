#!/bin/sh
# Tests the built program, $PROGRAM. It runs in an empty folder.
set -eu

printf 'stock 9 9 9 cell 1 clearance 5\nhome\n' > short.job
test "$("$PROGRAM" check short.job)" = "1 command"
