#!/bin/sh
# Tests the output and exit codes of the built program, $PROGRAM. It runs in an empty folder.
set -eu

# Runs a command, saves what it prints in the files out and err, and checks its exit code.
expect_exit() {
  expected_code=$1
  shift
  code=0
  "$@" > out 2> err || code=$?
  if [ "$code" != "$expected_code" ]; then
    echo "$*: expected exit code $expected_code, but got $code: $(cat err)"
    exit 1
  fi
}

expect_text() {
  grep -qF -- "$2" "$1" || { echo "expected '$2' in $1, but got: $(cat "$1")"; exit 1; }
}

example=$(dirname "$0")/../example

expect_exit 0 "$PROGRAM" "$example/exam.json" --out job
expect_text job/map.json '"p1-q1-choice-A"'
expect_exit 3 "$PROGRAM" "$example/exam.json" --out job

mkdir empty
expect_exit 0 "$PROGRAM" "$example/exam.json" --out empty/
cmp job/map.json empty/map.json

sed 's/"9.81"/"9.806"/' "$example/exam.json" > bad.json
expect_exit 1 "$PROGRAM" bad.json --out refused
expect_text err 'question 14'
test ! -e refused

expect_exit 2 "$PROGRAM" missing --out refused
expect_text err 'no such file or folder'
