#!/bin/sh
# Restarts a job of 200,000 short moves, and then one on the largest grid that's allowed. Then
# it plans for a tool that broke before 20,000 threads.
set -eu
. "$(dirname "$0")/shop.sh"

# Prints a job that carves waves into a square: waves SIDE CELL PASSES MOVES_IN_A_PASS
waves() {
  awk -v side="$1" -v cell="$2" -v passes="$3" -v moves="$4" 'BEGIN {
    printf "stock %s %s 20 cell %s clearance 10\n", side, side, cell
    print "home\ntool 1 diameter 6\nspindle 9000\nfeed 120"
    for (pass = 0; pass < passes; pass++) {
      if (pass == int(passes * 0.75)) print "coolant on\nfeed 1"
      for (move = 0; move < moves; move++) {
        x = side * (pass % 2 ? moves - move : move) / moves
        y = side * pass / passes
        printf "cut x %.3f y %.3f z %.3f\n", x, y, 14 + 3 * sin(x / 9) * cos(y / 7)
      }
    }
  }'
}

restart_waves() {
  mkdir "$1"
  cd "$1"
  shift
  waves "$@" > 1.job

  start_mill 1.job --speed 2000000 --buffer 500
  finish 1.job undisturbed
  mv piece expected
  stop_mill

  # The slow feed in the last quarter keeps the job from finishing before the feeder is killed.
  start_mill 1.job --speed 100000 --buffer 500
  interrupt 1.job part KILL 'coolant on' 137
  expect_exit 0 "$PROGRAM" status --journal part
  expect_exit 0 "$PROGRAM" plan --journal part --out 2.job
  expect_exit 0 "$PROGRAM" plan --journal part --out all.job --from 1
  grep -E '^(continues|metal)' 2.job > known
  grep -E '^(continues|metal)' all.job | cmp - known
  finish 2.job part
  cmp expected piece
  stop_mill
  cd ..
}

restart_waves long 200 0.5 100 2000
restart_waves wide 1000 0.2 20 500

awk 'BEGIN {
  print "stock 1000 1000 20 cell 0.2 clearance 10\nhome\ntool 1 diameter 3\nspindle 100\nfeed 70"
  for (hole = 0; hole < 20000; hole++) {
    printf "rapid x %d y %d\n", hole % 200 * 5, int(hole / 200) * 5
    print "unrepeatable tap\ncut z 15\ncut z 21\nend"
  }
}' > threads.job

# Feeding each thread takes several syncs, so this writes the journal of a finished run instead.
write_journal threads.job threads 100004 100004

expect_exit 0 "$PROGRAM" broke 6 --journal threads
expect_exit 4 "$PROGRAM" plan --journal threads --out rest.job
verdicts=$(awk '$1 == "--done" { print $1, $2 }' out)
expect_exit 0 "$PROGRAM" plan --journal threads --out rest.job $verdicts
test "$(grep -c '^home' rest.job)" = 20001
if grep '^unrepeatable' rest.job; then exit 1; fi
expect_exit 0 "$PROGRAM" check rest.job
