#!/bin/sh
# Tests the output and exit codes of the built program, $PROGRAM. It runs in an empty folder.
set -eu

# Runs a command, saves what it prints in the files out and err, and checks its exit code.
expect_exit() {
  expected_code=$1
  shift
  code=0
  "$@" > out 2> err || code=$?
  if [ "$code" != "$expected_code" ]; then
    echo "$*: expected exit code $expected_code, but got $code: $(cat err)"
    exit 1
  fi
}

expect_text() {
  grep -qF -- "$2" "$1" || { echo "expected '$2' in $1, but got: $(cat "$1")"; exit 1; }
}

oven="$(dirname "$0")/../examples/oven.csv"
expect_exit 0 "$PROGRAM" "$oven"
expect_text out 'gain 1.807 degrees/%, lag 113.5 s, delay 30 s'

# The same recording always gets the same advice, however the cores share the work.
mv out first
expect_exit 0 "$PROGRAM" - < "$oven"
cmp first out

expect_exit 1 "$PROGRAM" --stiction 3 --step 5 "$oven"
expect_text err 'one slip of the valve could break the overshoot limit'

expect_exit 1 "$PROGRAM" --noise 1000 "$oven"
expect_text err 'no setting passed'

printf 'time,valve,temperature\n0,40,20\n2,50,21\n' > in
expect_exit 1 "$PROGRAM" in
expect_text err 'no clear response'

expect_exit 2 "$PROGRAM" missing
expect_text err 'no such file or folder'

expect_exit 0 "$PROGRAM" --help
expect_text out usage
expect_text out '--decimals N'
