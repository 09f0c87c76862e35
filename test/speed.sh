#!/bin/sh
# Plans jobs on the largest grid, whose feeder died at the last command. Each should take a few
# seconds, and is allowed a minute, for a slow or busy machine.
set -eu
. "$(dirname "$0")/shop.sh"

# Reads a job's moves, and plans its restart: plan_in_time NAME TOOL_DIAMETER
plan_in_time() {
  {
    printf 'stock 100 100 10 cell 0.02 clearance 5\nhome\n'
    printf 'tool 1 diameter %s\nspindle 8000\nfeed 1500\n' "$2"
    cat
  } > "$1.job"
  commands=$(($(wc -l < "$1.job") - 1))
  write_journal "$1.job" "$1" "$commands" $((commands - 1))
  expect_exit 0 timeout 60 "$PROGRAM" plan --journal "$1" --out "$1.rest"
}

# The checksums are of the restarts that come of testing every cut against every cell near it.
expect_restart() { test "$(cksum < "$1.rest")" = "$2"; }

awk 'BEGIN {
  for (level = 1; level <= 10; level++) for (y = 0; y <= 100; y += 2) {
    printf "rapid x 0 y %d z 11\ncut z %.1f\n", y, 10 - level / 2
    for (move = 1; move <= 2000; move++) printf "cut x %.2f\n", move / 20
    print "rapid z 11"
  }
}' | plan_in_time facing 10
expect_restart facing '3158693625 91506'
expect_exit 0 timeout 60 "$PROGRAM" status --journal facing

awk 'BEGIN {
  for (level = 1; level <= 20; level++) for (pass = 1; pass < 667; pass++) {
    x = pass * 0.3; y = 0; if (x > 100) { y = x - 100; x = 100 }
    printf "rapid x %.1f y %.1f z 11\ncut z %.1f\n", x, y, 10 - level / 10
    printf "cut x %.1f y %.1f\nrapid z 11\n", y, x
  }
}' | plan_in_time diagonal 0.5
expect_restart diagonal '3066689722 89240'
expect_exit 0 timeout 60 "$PROGRAM" status --journal diagonal

# Heights are worked out in whole microns, so that every awk gives the same job.
awk 'BEGIN {
  for (y = 0; y < 1000; y++) for (move = 0; move < 1000; move++) {
    x = y % 2 ? 1000 - move : move
    z = 10000 - int(((x - 500) * (x - 500) + (y - 500) * (y - 500)) * 2 / 125)
    printf "cut x %.1f y %.1f z %.3f\n", x / 10, y / 10, z / 1000
  }
}' | plan_in_time dome 10
expect_restart dome '1783532236 162879894'

# Passes across the middle of the plate, level after level, at any angle and with moves of any
# length. A level's cuts shouldn't cost more for lying at an angle, or for being split up.
for degrees in 0 30 135; do
  for kind in '0.5 100' '4 2' '20 0.05'; do
    set -- $kind
    awk -v degrees="$degrees" -v tool="$1" -v stride="$2" 'BEGIN {
      east = cos(degrees / 57.29578); north = sin(degrees / 57.29578)
      for (level = 1; level <= 40; level++) for (aside = -20; aside <= 20; aside += tool / 2) {
        x = 50 - aside * north; y = 50 + aside * east
        printf "rapid x %.3f y %.3f z 11\n", x - 50 * east, y - 50 * north
        printf "cut z %.1f\n", 10 - level / 10
        for (ahead = stride - 50; ahead <= 50; ahead += stride) {
          printf "cut x %.3f y %.3f\n", x + ahead * east, y + ahead * north
        }
        print "rapid z 11"
      }
    }' | plan_in_time "passes-$degrees-$1" "$1"
  done
done

# Two small jobs that go over the same cells many times: one slot taken again and again, and one
# pass in 2,000 moves.
awk 'BEGIN {
  print "rapid x 0 y 0 z 11"
  for (pass = 1; pass <= 400; pass++) {
    printf "cut z %.2f\ncut x %d y %d\n", 10 - pass / 100, pass % 2 * 100, pass % 2 * 100
  }
  print "rapid z 11\nhome"
}' | plan_in_time slot 0.5
grep -q 'from line 808$' out

awk 'BEGIN {
  print "rapid x 0 y 10 z 11\ncut z 9"
  for (move = 1; move <= 2000; move++) printf "cut x %.2f\n", move / 20
  print "rapid z 11"
}' | plan_in_time pass 20
grep -q 'from line 1608$' out
