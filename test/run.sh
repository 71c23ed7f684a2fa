#!/bin/sh
# Tests the output and exit codes of the built program, $PROGRAM. It runs in an empty folder.
set -eu

# Runs a command, saves what it prints in the files out and err, and checks its exit code.
expect_exit() {
  expected_code=$1
  shift
  code=0
  "$@" > out 2> err || code=$?
  if [ "$code" != "$expected_code" ]; then
    echo "$*: expected exit code $expected_code, but got $code: $(cat err)"
    exit 1
  fi
}

expect_text() {
  grep -qF -- "$2" "$1" || { echo "expected '$2' in $1, but got: $(cat "$1")"; exit 1; }
}

expect_exit 0 "$PROGRAM" $$
expect_text out "The kernel's figure"

expect_exit 1 "$PROGRAM" 99999999
expect_text err "process 99999999: it isn't running"

# A search never finds the tool itself.
expect_exit 0 "$PROGRAM" $$ --children --json
[ "$(grep -c '"pid"' out)" = 1 ] || { echo "expected only this shell, but got: $(cat out)"; exit 1; }

expect_exit 3 sh -c '"$PROGRAM" $$ > /dev/full'
expect_text err 'the output is incomplete'

expect_exit 2 "$PROGRAM"
expect_exit 2 "$PROGRAM" $$ --entries 2,2
expect_text err 'too small'

expect_exit 0 "$PROGRAM" --help
expect_text out usage
