#!/bin/sh
# Tests the output and exit codes of the built program, $PROGRAM. It runs in an empty folder.
set -eu

# Runs a command, saves what it prints in the files out and err, and checks its exit code.
expect_exit() {
  expected_code=$1
  shift
  code=0
  "$@" > out 2> err || code=$?
  if [ "$code" != "$expected_code" ]; then
    echo "$*: expected exit code $expected_code, but got $code: $(cat err)"
    exit 1
  fi
}

expect_text() {
  grep -qF -- "$2" "$1" || { echo "expected '$2' in $1, but got: $(cat "$1")"; exit 1; }
}

printf 'a 1 100\na 2 20\nf 1\n' > good
expect_exit 0 "$PROGRAM" good
expect_text out 'Events: 3.'

printf 'a 1 100\nf 2\n' > bad
expect_exit 1 "$PROGRAM" bad
expect_text err 'line 2'

# Replays a trace, and checks the whole report by its checksum.
expect_report() {
  checksum=$1
  shift
  expect_exit 0 "$PROGRAM" "$@"
  test "$(cksum < out)" = "$checksum" || { echo "$*: the report is wrong: $(cat out)"; exit 1; }
}

printf '# recorded\r\na 1 100 # first\r\r\na 2 20 # second\r \t\r\nf 1\r\na 3 40' |
  expect_report '683753314 3360' --samples 1

printf 'a 1 200\na 2 20\na 3 100\na 4 20\nf 1\nf 3\na 5 100\na 6 200\nr 2 24\n' > two
expect_report '1301906502 4630' --jobs 1 --limit 400 --samples 1 two
expect_report '3427552545 3577' --jobs 3 --samples 0 < two
printf 'a 1 100\nr 1 300\nf 1\n' | expect_report '1245964402 2924' --jobs 16 --samples 0
printf 'a 1 50000000000\na 2 8\nf 1\na 3 45000000000\n' |
  expect_report '1204354758 5830' --jobs 1 --samples 0

expect_exit 2 "$PROGRAM" missing
expect_text err 'no such file or folder'

expect_exit 0 "$PROGRAM" --help
expect_text out usage
