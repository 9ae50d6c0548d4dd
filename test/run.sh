#!/bin/sh
# Tests the output and exit codes of the built program, $PROGRAM. It runs in an empty folder.
set -eu
examples=$(dirname "$0")/../examples

# Runs a command, saves what it prints in the files out and err, and checks its exit code.
expect_exit() {
  expected_code=$1
  shift
  code=0
  "$@" > out 2> err || code=$?
  if [ "$code" != "$expected_code" ]; then
    echo "$*: expected exit code $expected_code, but got $code: $(cat err)"
    exit 1
  fi
}

expect_text() {
  grep -qF -- "$2" "$1" || { echo "expected '$2' in $1, but got: $(cat "$1")"; exit 1; }
}

# The example's whole page, with every pot's place. Any change to the search is likely to move some.
expect_exit 0 "$PROGRAM" "$examples/kiln.json" "$examples/pots.csv"
diff "$examples/page.txt" out

# The same input gives the same plan.
mv out first
expect_exit 0 "$PROGRAM" "$examples/kiln.json" "$examples/pots.csv"
diff first out

expect_exit 2 "$PROGRAM" "$examples/kiln.json" missing
expect_text err 'no such file or folder'

# A page that couldn't be written is never taken for a whole one.
if [ -e /dev/full ]; then
  expect_exit 3 sh -c '"$@" > /dev/full' sh "$PROGRAM" "$examples/kiln.json" "$examples/pots.csv"
  expect_text err 'the output is incomplete'
fi

expect_no_file() {
  if [ -e "$1" ]; then echo "a failed run left $1"; exit 1; fi
}

expect_exit 0 "$PROGRAM" "$examples/kiln.json" "$examples/pots.csv" --rest rest.csv
diff first out
expect_text rest.csv 'Planter,180,160,cone 04,,2'
cp rest.csv rest.before
expect_exit 2 "$PROGRAM" "$examples/kiln.json" rest.csv --rest rest.csv
cmp rest.before rest.csv
expect_exit 3 "$PROGRAM" "$examples/kiln.json" rest.csv --rest missing/rest.csv
expect_exit 3 "$PROGRAM" "$examples/kiln.json" rest.csv --rest rest.csv/rest.csv

# If the page is lost, to a full disk or a closed pipe, the rest list is taken back.
if [ -e /dev/full ]; then
  expect_exit 3 sh -c '"$@" > /dev/full' sh "$PROGRAM" "$examples/kiln.json" rest.csv --rest lost.csv
  expect_no_file lost.csv
fi
mkfifo pipe
exec 3<> pipe 4> pipe 3<&-
expect_exit 3 sh -c '"$@" >&4' sh "$PROGRAM" "$examples/kiln.json" rest.csv --rest lost.csv
expect_no_file lost.csv

expect_exit 0 "$PROGRAM" --help
expect_text out usage
