# Helpers for the scripts that run the built program, $PROGRAM, against a real mill process.

address=127.0.0.1:$PORT

# Runs a command, saves what it prints in the files out and err, and checks its exit code.
expect_exit() {
  expected_code=$1
  shift
  code=0
  "$@" > out 2> err || code=$?
  if [ "$code" != "$expected_code" ]; then
    echo "$*: expected exit code $expected_code, but got $code: $(cat out err)"
    exit 1
  fi
}

# Waits up to two minutes for a file to have COUNT lines that match: wait_for FILE PATTERN COUNT
wait_for() {
  tries=0
  until [ "$(grep -c -- "$2" "$1")" -ge "$3" ]; do
    tries=$((tries + 1))
    if [ "$tries" -gt 6000 ]; then
      echo "$1 never had $3 of '$2': $(tail -5 "$1")"
      exit 1
    fi
    sleep 0.02
  done
}

# Takes a job and the mill's options. The commands that it runs are listed in mill.out. Any earlier
# piece is thrown away, unless it's the job.
start_mill() {
  [ "$1" = piece ] || rm -f piece
  : > mill.err
  timeout 600 "$PROGRAM" mill "$@" --listen "$address" --piece piece > mill.out 2> mill.err &
  mill=$!
  trap 'kill "$mill"' EXIT
  sessions=0
  wait_for mill.err idle 1
}

# The mill saves its piece as it ends.
stop_mill() {
  trap - EXIT
  kill "$mill"
  expect_exit 0 wait "$mill"
}

# Call this after each feeder has gone. The mill has then saved its piece.
wait_for_idle() {
  sessions=$((sessions + 1))
  wait_for mill.err idle $((sessions + 1))
}

# Feeds a job to its end: finish JOB JOURNAL
finish() {
  expect_exit 0 "$PROGRAM" feed "$1" --mill "$address" --journal "$2"
  wait_for_idle
}

# Signals the feeder once the mill has run a command: interrupt JOB JOURNAL SIGNAL COMMAND EXIT_CODE
interrupt() {
  "$PROGRAM" feed "$1" --mill "$address" --journal "$2" 2> feeder.err &
  feeder=$!
  wait_for mill.out "^$4\$" 1
  kill -s "$3" "$feeder"
  expect_exit "$5" wait "$feeder"
  wait_for_idle
}

# Copies the example to 1.job, and mills it with nothing going wrong. That leaves the piece in the
# file expected, and the journal in the folder undisturbed.
mill_example() {
  cp "$(dirname "$0")/../examples/reel-plate.job" 1.job
  start_mill 1.job --speed 1000
  finish 1.job undisturbed
  mv piece expected
  stop_mill
}

crc() { gzip -1 -c | tail -c 8 | od -An -N4 -tx4 | tr -d ' '; }

# Writes the journal of a first run, without feeding it: write_journal JOB JOURNAL SENT CONFIRMED
write_journal() {
  counts=$(printf 'sent %010d confirmed %010d' "$3" "$4")
  mkdir "$2"
  {
    echo "rejoin-journal 1 run a1 job $(wc -c < "$1") $({ printf a1; cat "$1"; } | crc)"
    cat "$1"
    printf '\n%s %s\n' "$counts" "$(printf 'a1%s' "$counts" | crc)"
  } > "$2/1.journal"
}
