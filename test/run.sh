#!/bin/sh
# Tests the built program, $PROGRAM. It runs in an empty folder.
set -eu

echo home > short.job
test "$("$PROGRAM" check short.job)" = "1 command"
