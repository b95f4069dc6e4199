#!/bin/sh
# Tests the output and exit codes of the built program, $PROGRAM. It runs in an empty folder.
set -eu

# Runs the program, saves what it prints in the files out and err, and checks its exit code.
expect_exit() {
  expected_code=$1
  shift
  code=0
  "$PROGRAM" "$@" > out 2> err || code=$?
  if [ "$code" != "$expected_code" ]; then
    echo "$*: expected exit code $expected_code, but got $code: $(cat err)"
    exit 1
  fi
}

expect_text() {
  grep -qF -- "$2" "$1" || { echo "expected '$2' in $1, but got: $(cat "$1")"; exit 1; }
}

cp "$(dirname "$0")"/../example/* .
expect_exit 0 students.csv adults.csv rules.txt
expect_text out '10 students, 3 adults'

echo 'apart: Dev Rao; Fay Wong' >> rules.txt
expect_exit 1 students.csv adults.csv rules.txt
expect_text out 'This trip is impossible.'

expect_exit 2 students.csv adults.csv missing
expect_text err 'no such file or folder'

expect_exit 0 --help
expect_text out usage
expect_text out 'together:'
expect_text out 'only:'
expect_text out 'absent:'
