#!/bin/sh
# Tests the output and exit codes of the built program, $PROGRAM. It runs in an empty folder.
set -eu

# Runs a command, saves what it prints in the files out and err, and checks its exit code.
expect_exit() {
  expected_code=$1
  shift
  code=0
  "$@" > out 2> err || code=$?
  if [ "$code" != "$expected_code" ]; then
    echo "$*: expected exit code $expected_code, but got $code: $(cat err)"
    exit 1
  fi
}

expect_text() {
  grep -qF -- "$2" "$1" || { echo "expected '$2' in $1, but got: $(cat "$1")"; exit 1; }
}

printf '%s\n' 10 12 14 16 16 16 18 90 20 > in.csv
expect_exit 0 "$PROGRAM" in.csv --letters
expect_text out JJJZZZJOW

# Each of these hands the file $1 to the tool, and has it save to $2.
by_name() { "$PROGRAM" "$1" -o "$2"; }
by_redirection() { "$PROGRAM" -o "$2" < "$1"; }
by_dash() { "$PROGRAM" - -o "$2" < "$1"; }
by_device() { "$PROGRAM" /dev/stdin -o "$2" < "$1"; }
by_pipe() { cat "$1" | "$PROGRAM" -o "$2"; }

# The input is safe however it arrives, and under any of its names. So are other figures, but a
# picture is replaced, even one of the same size.
ln -s in.csv soft.csv
ln in.csv hard.csv
cp in.csv before
tr 9 8 < in.csv > other.csv
ln -s other.csv other_soft.csv
ln other.csv other_hard.csv
cp other.csv other_before
for route in by_name by_redirection by_dash by_device by_pipe; do
  for input in in.csv soft.csv hard.csv; do
    for output in in.csv ./in.csv soft.csv hard.csv; do
      expect_exit 2 $route $input $output
      expect_text err '--out names the CSV file itself'
      cmp $output before
    done
  done

  for output in other.csv other_soft.csv other_hard.csv; do
    expect_exit 2 $route in.csv $output
    expect_text err "'$output' doesn't look like this tool's output"
    cmp $output other_before
  done

  { printf '<svg'; tail -c +5 in.csv; } > old.svg
  expect_exit 0 $route in.csv old.svg
  expect_text old.svg '</svg>'
done

# Devices and pipes are written to.
expect_exit 0 "$PROGRAM" in.csv -o /dev/null
mkfifo pipe
timeout 60 cat pipe > piped &
expect_exit 0 "$PROGRAM" in.csv --letters -o pipe
wait
expect_text piped JJJZZZJOW

# So is a standard stream that the shell adds to a file, and any link that leads there.
ln -s /dev/stdout stream
ln -s log soft_log
{ echo earlier; cat piped; } > longer_log
for output in /dev/stdout /dev/stderr /dev/fd/1 stream soft_log; do
  echo earlier > log
  "$PROGRAM" in.csv --letters -o $output >> log 2>&1
  cmp log longer_log
done

# By its own name that file would be replaced, so it's refused.
onto_log() { "$@" >> log; }
expect_exit 2 onto_log "$PROGRAM" in.csv -o log
cmp log longer_log

expect_exit 2 "$PROGRAM" missing
expect_text err 'no such file or folder'

expect_exit 0 "$PROGRAM" --help
expect_text out usage
expect_text out 'a period with no rows as 0'
