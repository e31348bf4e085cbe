#!/bin/sh
# Tests the output and exit codes of the built program, $PROGRAM. It runs in an empty folder.
set -eu

# Runs a command, saves what it prints in the files out and err, and checks its exit code.
expect_exit() {
  expected_code=$1
  shift
  code=0
  "$@" > out 2> err || code=$?
  if [ "$code" != "$expected_code" ]; then
    echo "$*: expected exit code $expected_code, but got $code: $(cat err)"
    exit 1
  fi
}

expect_text() {
  grep -qF -- "$2" "$1" || { echo "expected '$2' in $1, but got: $(cat "$1")"; exit 1; }
}

examples=$(dirname "$0")/../examples
expect_exit 0 "$PROGRAM" "$examples/line.csv" "$examples/train.csv" --sighting 8 --overlap 180
diff "$examples/report.txt" out

expect_exit 0 "$PROGRAM" "$examples/line.csv" "$examples/train.csv" --sighting 8 --overlap 180 \
  --acceleration 0.5 --deceleration 0.6 --stations "$examples/stations.csv"
diff "$examples/report_with_stations.txt" out

expect_exit 1 "$PROGRAM" "$examples/train.csv" "$examples/line.csv" --sighting 8 --overlap 180
expect_text err 'the first row has to be'

expect_exit 2 "$PROGRAM" missing "$examples/train.csv" --sighting 8 --overlap 180
expect_text err 'no such file or folder'

# A report that's cut short mustn't pass for a whole one. Not every system has /dev/full.
run_with_full_disk() {
  "$PROGRAM" "$examples/line.csv" "$examples/train.csv" --sighting 8 --overlap 180 > /dev/full
}

if [ -c /dev/full ]; then
  expect_exit 3 run_with_full_disk
  expect_text err 'the output is incomplete'
fi

expect_exit 0 "$PROGRAM" --help
expect_text out usage
