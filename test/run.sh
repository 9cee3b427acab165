#!/bin/sh
# Tests the output and exit codes of the built program, $PROGRAM. It runs in an empty folder.
set -eu

# Runs a command, saves what it prints in the files out and err, and checks its exit code.
expect_exit() {
  expected_code=$1
  shift
  code=0
  "$@" > out 2> err || code=$?
  if [ "$code" != "$expected_code" ]; then
    echo "$*: expected exit code $expected_code, but got $code: $(cat err)"
    exit 1
  fi
}

expect_text() {
  grep -qF -- "$2" "$1" || { echo "expected '$2' in $1, but got: $(cat "$1")"; exit 1; }
}

expect_exit 0 "$PROGRAM" init --fanout 4 store
printf '0,1\n1,5\n' > in
expect_exit 0 "$PROGRAM" add store in
expect_text out 'added 2 readings'

expect_exit 0 "$PROGRAM" chart --width 2 --height 2 --bitmap chart.pbm store
expect_text out '1,1,0,1970-01-01T00:00:01Z,5'
printf 'P1\n2 2\n01\n10\n' | diff - chart.pbm

# A device is written another way.
expect_exit 0 "$PROGRAM" chart store --bitmap /dev/null

expect_exit 1 "$PROGRAM" add store missing
expect_text err 'no such file or folder'

expect_exit 0 "$PROGRAM" --help
expect_text out usage
