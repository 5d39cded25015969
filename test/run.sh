#!/bin/sh
# Tests the output and exit codes of the built program, $PROGRAM. It runs in an empty folder.
set -eu

# Runs a command, saves what it prints in the files out and err, and checks its exit code.
expect_exit() {
  expected_code=$1
  shift
  code=0
  "$@" > out 2> err || code=$?
  if [ "$code" != "$expected_code" ]; then
    echo "$*: expected exit code $expected_code, but got $code: $(cat err)"
    exit 1
  fi
}

expect_text() {
  grep -qF -- "$2" "$1" || { echo "expected '$2' in $1, but got: $(cat "$1")"; exit 1; }
}

printf '%s\n' 10 12 14 16 16 16 18 90 20 > in.csv
expect_exit 0 "$PROGRAM" in.csv --letters
expect_text out JJJZZZJOW

# The input is safe under its other names too.
ln -s in.csv soft.csv
ln in.csv hard.csv
cp in.csv before
for names in 'in.csv -o soft.csv' 'soft.csv -o in.csv' 'in.csv -o hard.csv'; do
  expect_exit 2 "$PROGRAM" $names
  expect_text err '--out names the CSV file itself'
  cmp in.csv before
done

expect_exit 2 "$PROGRAM" missing
expect_text err 'no such file or folder'

expect_exit 0 "$PROGRAM" --help
expect_text out usage
