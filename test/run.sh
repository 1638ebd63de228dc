#!/bin/sh
# Tests the output and exit codes of the built program, $PROGRAM. It runs in an empty folder.
set -eu

# Runs a command, saves what it prints in the files out and err, and checks its exit code.
expect_exit() {
  expected_code=$1
  shift
  code=0
  "$@" > out 2> err || code=$?
  if [ "$code" != "$expected_code" ]; then
    echo "$*: expected exit code $expected_code, but got $code: $(cat err)"
    exit 1
  fi
}

expect_text() {
  grep -qF -- "$2" "$1" || { echo "expected '$2' in $1, but got: $(cat "$1")"; exit 1; }
}

example=$(dirname "$0")/../example
cp "$example/turns.csv" "$example/book.csv" "$example/county.csv" .

expect_exit 0 "$PROGRAM" turns.csv book.csv county.csv
diff "$example/list.txt" out

cp "$example/blank_turns.csv" .
expect_exit 0 "$PROGRAM" blank_turns.csv book.csv county.csv --miles
diff "$example/miles.csv" out

expect_exit 1 "$PROGRAM" book.csv turns.csv county.csv
expect_text err "book.csv, line 1: there's no column headed road"

expect_exit 2 "$PROGRAM" turns.csv book.csv missing
expect_text err 'no such file or folder'

if [ -w /dev/full ]; then
  expect_exit 3 sh -c '"$PROGRAM" turns.csv book.csv county.csv > /dev/full'
  expect_text err 'the output is incomplete'
fi

expect_exit 0 "$PROGRAM" --help
expect_text out usage
