#!/bin/sh
# Tests the output and exit codes of the built program, $PROGRAM. It runs in an empty folder.
set -eu

# Runs a command, saves what it prints in the files out and err, and checks its exit code.
expect_exit() {
  expected_code=$1
  shift
  code=0
  "$@" > out 2> err || code=$?
  if [ "$code" != "$expected_code" ]; then
    echo "$*: expected exit code $expected_code, but got $code: $(cat err)"
    exit 1
  fi
}

expect_text() {
  grep -qF -- "$2" "$1" || { echo "expected '$2' in $1, but got: $(cat "$1")"; exit 1; }
}

station="$(dirname "$0")/../examples/station"
convert_station() {
  "$PROGRAM" "$station/plan.png" --legend "$station/legend.csv" \
    --confusable "$station/confusable.csv" --width 270 --out maps "$@"
}

expect_exit 0 convert_station
diff out maps/report.txt
expect_text out 'Regions too small to feel: 3.'
expect_text maps/too-small.csv 'Ticket office,520,206,40,24,'

# The first is on the lottery stand, and the second in the wall beside the platform.
expect_exit 0 convert_station --mark 540,450
expect_exit 2 convert_station --mark 100,198
expect_text err '--mark is too near something solid'

expect_exit 2 "$PROGRAM" plan.png --legend missing --confusable missing --width 100 --out maps
expect_text err 'missing: no such file or folder'

expect_exit 0 "$PROGRAM" --help
expect_text out usage
