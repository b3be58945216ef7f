#!/bin/sh
# Tests the output and exit codes of the built program, $PROGRAM. It runs in an empty folder.
set -eu

# Runs a command, saves what it prints in the files out and err, and checks its exit code.
expect_exit() {
  expected_code=$1
  shift
  code=0
  "$@" > out 2> err || code=$?
  if [ "$code" != "$expected_code" ]; then
    echo "$*: expected exit code $expected_code, but got $code: $(cat err)"
    exit 1
  fi
}

expect_text() {
  grep -qF -- "$2" "$1" || { echo "expected '$2' in $1, but got: $(cat "$1")"; exit 1; }
}

printf 'bins 4\nroute A\nodd 1 to 9 Elm St\n' > town
expect_exit 0 "$PROGRAM" check town
expect_text out 'Run 1: 5 stops, 2 passes'

expect_exit 0 "$PROGRAM" write town plans
printf '%s\n' addresses.csv instructions.txt labels.html run-1-deck.csv run-1-pass-1.csv \
  run-1-pass-2.csv > expected
LC_ALL=C ls -A plans | diff expected -

expect_exit 3 "$PROGRAM" write town plans
expect_text err 'already exists'

printf 'at 3 Elm St\n' | cat town - > overlapping
expect_exit 1 "$PROGRAM" check overlapping
expect_text err 'overlapping:4: this stretch overlaps the one on line 3'

expect_exit 2 "$PROGRAM" check missing
expect_text err 'no such file or folder'

expect_exit 0 "$PROGRAM" --help
expect_text out usage
