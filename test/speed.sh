#!/bin/sh
# Plans jobs on the largest grid, whose feeder died at the last command. Each should take a few
# seconds, and is allowed a minute, for a slow or busy machine.
set -eu
. "$(dirname "$0")/shop.sh"

# Reads a job's moves, and plans its restart: plan_in_time NAME TOOL_DIAMETER
plan_in_time() {
  {
    printf 'stock 100 100 10 cell 0.02 clearance 5\nhome\n'
    printf 'tool 1 diameter %s\nspindle 8000\nfeed 1500\n' "$2"
    cat
  } > "$1.job"
  commands=$(($(wc -l < "$1.job") - 1))
  write_journal "$1.job" "$1" "$commands" $((commands - 1))
  expect_exit 0 timeout 60 "$PROGRAM" plan --journal "$1" --out "$1.rest"
}

# The checksums are of the restarts that come of testing every cut against every cell near it.
expect_restart() { test "$(cksum < "$1.rest")" = "$2"; }

awk 'BEGIN {
  for (level = 1; level <= 10; level++) for (y = 0; y <= 100; y += 2) {
    printf "rapid x 0 y %d z 11\ncut z %.1f\n", y, 10 - level / 2
    for (move = 1; move <= 2000; move++) printf "cut x %.2f\n", move / 20
    print "rapid z 11"
  }
}' | plan_in_time facing 10
expect_restart facing '3158693625 91506'
expect_exit 0 timeout 60 "$PROGRAM" status --journal facing

awk 'BEGIN {
  for (level = 1; level <= 20; level++) for (pass = 1; pass < 667; pass++) {
    x = pass * 0.3; y = 0; if (x > 100) { y = x - 100; x = 100 }
    printf "rapid x %.1f y %.1f z 11\ncut z %.1f\n", x, y, 10 - level / 10
    printf "cut x %.1f y %.1f\nrapid z 11\n", y, x
  }
}' | plan_in_time diagonal 0.5
expect_restart diagonal '3066689722 89240'
expect_exit 0 timeout 60 "$PROGRAM" status --journal diagonal

# Heights are worked out in whole microns, so that every awk gives the same job.
awk 'BEGIN {
  for (y = 0; y < 1000; y++) for (move = 0; move < 1000; move++) {
    x = y % 2 ? 1000 - move : move
    z = 10000 - int(((x - 500) * (x - 500) + (y - 500) * (y - 500)) * 2 / 125)
    printf "cut x %.1f y %.1f z %.3f\n", x / 10, y / 10, z / 1000
  }
}' | plan_in_time dome 10
expect_restart dome '1783532236 162879894'
