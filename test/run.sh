#!/bin/sh
# Tests the output and exit codes of the built program, $PROGRAM. It runs in an empty folder.
set -eu

# Runs a command, saves what it prints in the files out and err, and checks its exit code.
expect_exit() {
  expected_code=$1
  shift
  code=0
  "$@" > out 2> err || code=$?
  if [ "$code" != "$expected_code" ]; then
    echo "$*: expected exit code $expected_code, but got $code: $(cat err)"
    exit 1
  fi
}

expect_text() {
  grep -qF -- "$2" "$1" || { echo "expected '$2' in $1, but got: $(cat "$1")"; exit 1; }
}

sample=$(dirname "$0")/../sample

expect_exit 0 "$PROGRAM" "$sample/log.csv" "$sample/receipts.csv" --top-speed 65 < /dev/null
expect_text out 'Dana Ruiz'

expect_exit 2 "$PROGRAM" "$sample/log.csv" missing --top-speed 65
expect_text err 'no such file or folder'

expect_exit 0 "$PROGRAM" --help
expect_text out usage

# The right file is blamed.
sed -n 6p "$sample/receipts.csv" > lone.csv
expect_exit 2 "$PROGRAM" "$sample/log.csv" lone.csv --top-speed 65
expect_text err 'lone.csv: the header has no column called driver'
[ ! -s out ]

# A folder can't be read for answers, so the session breaks off, but there's still a report.
expect_exit 1 "$PROGRAM" "$sample/log.csv" "$sample/receipts.csv" --top-speed 65 < .
expect_text err 'the session broke off'
expect_text out 'Unexplained receipts (6)'

# A report that's lost mustn't look like a success.
if [ -w /dev/full ]; then
  expect_exit 3 sh -c '"$@" < /dev/null > /dev/full' sh \
    "$PROGRAM" "$sample/log.csv" "$sample/receipts.csv" --top-speed 65
  expect_text err 'the report is incomplete'
fi
