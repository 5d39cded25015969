#!/bin/sh
# Tests the output and exit codes of the built program, $PROGRAM. It runs in an empty folder.
set -eu

# Runs a command, saves what it prints in the files out and err, and checks its exit code.
expect_exit() {
  expected_code=$1
  shift
  code=0
  "$@" > out 2> err || code=$?
  if [ "$code" != "$expected_code" ]; then
    echo "$*: expected exit code $expected_code, but got $code: $(cat err)"
    exit 1
  fi
}

expect_text() {
  grep -qF -- "$2" "$1" || { echo "expected '$2' in $1, but got: $(cat "$1")"; exit 1; }
}

printf '%s\n' 10 12 14 16 16 16 18 90 20 > in.csv
expect_exit 0 "$PROGRAM" in.csv --letters
expect_text out JJJZZZJOW

# Each of these hands the file $1 to the tool, and has it save to $2.
by_name() { "$PROGRAM" "$1" -o "$2"; }
by_redirection() { "$PROGRAM" -o "$2" < "$1"; }
by_dash() { "$PROGRAM" - -o "$2" < "$1"; }
by_device() { "$PROGRAM" /dev/stdin -o "$2" < "$1"; }
by_pipe() { cat "$1" | "$PROGRAM" -o "$2"; }

# The input is safe however it arrives, and under any of its names. Another file is replaced, even
# one of the same size.
ln -s in.csv soft.csv
ln in.csv hard.csv
cp in.csv before
for route in by_name by_redirection by_dash by_device by_pipe; do
  for input in in.csv soft.csv hard.csv; do
    for output in in.csv ./in.csv soft.csv hard.csv; do
      expect_exit 2 $route $input $output
      expect_text err '--out names the CSV file itself'
      cmp $output before
    done
  done

  tr 9 8 < in.csv > other.csv
  expect_exit 0 $route in.csv other.csv
  expect_text other.csv '<svg '
done

expect_exit 2 "$PROGRAM" missing
expect_text err 'no such file or folder'

expect_exit 0 "$PROGRAM" --help
expect_text out usage
