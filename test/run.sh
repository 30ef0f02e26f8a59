#!/bin/sh
# Tests the output and exit codes of the built program, $PROGRAM. It runs in an empty folder.
set -eu

# Runs a command, saves what it prints in the files out and err, and checks its exit code.
expect_exit() {
  expected_code=$1
  shift
  code=0
  "$@" > out 2> err || code=$?
  if [ "$code" != "$expected_code" ]; then
    echo "$*: expected exit code $expected_code, but got $code: $(cat err)"
    exit 1
  fi
}

expect_text() {
  grep -qF -- "$2" "$1" || { echo "expected '$2' in $1, but got: $(cat "$1")"; exit 1; }
}

example=$(dirname "$0")/../example

expect_exit 0 "$PROGRAM" "$example/feed" "$example/plan.json" --out new
diff "$example/report.txt" out
expect_text new/stop_times.txt 'M1-2230_20270316,22:30:00,22:45:00,STADIUM_1,1'
cmp "$example/feed/stops.txt" new/stops.txt

# README.md shows this very plan and report.
for shown in plan.json report.txt; do
  case $(cat "$example/../README.md") in
    *"$(cat "$example/$shown")"*) ;;
    *) echo "README.md doesn't show example/$shown"; exit 1 ;;
  esac
done

expect_exit 3 "$PROGRAM" "$example/feed" "$example/plan.json" --out new
expect_text err 'already exists'

expect_exit 2 "$PROGRAM" missing "$example/plan.json"
expect_text err 'no such file or folder'

expect_exit 0 "$PROGRAM" --help
expect_text out usage
