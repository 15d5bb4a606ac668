#!/bin/sh
# Tests the output and exit codes of the built program, $PROGRAM. It runs in an empty folder.
set -eu

# Runs a command, saves what it prints in the files out and err, and checks its exit code.
expect_exit() {
  expected_code=$1
  shift
  code=0
  "$@" > out 2> err || code=$?
  if [ "$code" != "$expected_code" ]; then
    echo "$*: expected exit code $expected_code, but got $code: $(cat err)"
    exit 1
  fi
}

expect_text() {
  grep -qF -- "$2" "$1" || { echo "expected '$2' in $1, but got: $(cat "$1")"; exit 1; }
}

printf 'a 1 100\na 2 20\nf 1\n' > good
expect_exit 0 "$PROGRAM" good
expect_text out 'Events: 3.'

printf 'a 1 100\nf 2\n' > bad
expect_exit 1 "$PROGRAM" bad
expect_text err 'line 2'

# Replays a trace, and checks the whole report by its checksum.
expect_report() {
  checksum=$1
  shift
  expect_exit 0 "$PROGRAM" "$@"
  test "$(cksum < out)" = "$checksum" || { echo "$*: the report is wrong: $(cat out)"; exit 1; }
}

printf '# recorded\r\na 1 100 # first\r\r\na 2 20 # second\r \t\r\nf 1\r\na 3 40' |
  expect_report '2590357046 3517' --samples 1

printf 'a 1 200\na 2 20\na 3 100\na 4 20\nf 1\nf 3\na 5 100\na 6 200\nr 2 24\n' > two
expect_report '3660976825 4787' --jobs 1 --limit 400 --samples 1 two
expect_report '2111076060 3734' --jobs 3 --samples 0 < two
printf 'a 1 100\nr 1 300\nf 1\n' | expect_report '261256002 3082' --jobs 16 --samples 0
printf 'a 1 50000000000\na 2 8\nf 1\na 3 45000000000\n' |
  expect_report '3456900936 5987' --jobs 1 --samples 0

cat > two_holes <<END
# Two large blocks, each held in place by a small one.
a 1 200
a 2 8
a 3 100
a 4 8
# Freeing the large ones leaves holes of 208 and 112 bytes.
f 1
f 3
# Only best fit keeps the larger hole for the block that needs it.
a 5 80
a 6 200
r 2 20
END
expect_report '3917260678 6619' --samples 0 --explain peak two_holes
expect_report '3994965907 6700' --samples 0 --explain 9 < two_holes
expect_report '2881763204 6734' --samples 0 --limit 400 --jobs 1 --explain failure < two_holes

printf '%s\n' 'a 0x10 200' 'a 0x20 24' 'a 0x30 24' 'a 0x40 300' 'a 0x50 24' 'f 0x10' \
  'r 0x30 500 0x60' 'a 0x30 100' 'f 0x40' 'f 0x50' 'r 0x60 480' |
  expect_report '2252358297 8003' --samples 0 --explain waste
printf '%s\n' 'a 1 1016' 'a 2 100' 'a 3 1016' 'a 4 100' 'a 5 100' 'a 6 2040' 'a 7 100' 'a 8 120' \
  'a 9 100' 'a 10 248' 'a 11 100' 'a 12 504' 'a 13 100' 'a 14 100' 'a 15 100' 'f 1' 'f 3' 'f 6' \
  'f 8' 'f 10' 'f 12' 'f 14' 'a 16 72' 'a 17 3000' |
  expect_report '1862539191 9684' --samples 0 --explain growth
printf '%s\n' '# a failed allocation, served later by a resize' 'a 1 200' 'a 2 500' 'a 3 24' \
  'r 2 100' 'f 3' '# the end' |
  expect_report '2385040897 6259' --samples 0 --limit 400 --explain 999
printf 'a 1 100\nf 1\na 2 8\n' |
  expect_report '351081337 4079' --samples 0 --explain 2

printf 'a 1 100\n' | expect_exit 2 "$PROGRAM" --explain 0
expect_text err --explain
test ! -s out

printf '%s\n' 'a 1 200' 'a 2 408' 'a 3 56' 'a 4 24' 'a 5 56' 'a 6 200' 'a 7 248' 'a 8 24' \
  'f 1' 'f 3' 'f 5' 'f 7' 'a 9 88' 'a 10 120' 'a 11 24' 'a 12 120' 'a 13 88' > close
expect_report '1756864801 4738' --samples 0 --spare 10 close
expect_report '2806468503 4737' --samples 0 --spare 7.5 < close
expect_report '1968885364 4737' --samples 0 --spare 7.4 < close
printf '%s\n' 'a 1 200' 'a 2 408' 'a 3 88' 'a 4 24' 'a 5 200' 'a 6 200' 'a 7 56' 'a 8 408' \
  'f 1' 'f 3' 'f 5' 'f 7' 'a 9 120' 'a 10 40' 'a 11 40' 'a 12 152' 'a 13 152' 'a 14 72' |
  expect_report '3345029092 6308' --samples 0 --spare 4.4
expect_report '1976016319 6683' --samples 0 --jobs 1 --spare 1000 --explain peak < two_holes
expect_report '1066427728 2514' --spare 0 < /dev/null

for bad in 2.55 1000.1; do
  printf 'a 1 100\n' | expect_exit 2 "$PROGRAM" --spare $bad
  expect_text err --spare
  test ! -s out
done

printf 'a 1 1000\na 2 100\nf 1\nr 2 0\na 3 2000\n' | expect_report '859136419 4281' --samples 0
printf 'a 1 10000\na 2 8\nf 1\n' | expect_report '4051061753 4829'
printf 'a 1 1000\na 2 1000\nr 1 500\na 3 500\n' | expect_report '1606256846 4018' --samples 1
printf 'a 1 1000\na 2 1000\nr 1 500\na 3 500\nf 3\na 4 8\n' |
  expect_report '1275281051 4417' --samples 1
printf 'a 1 3000\na 2 1960\na 3 2000\nr 1 2030\nr 2 1000\n' |
  expect_report '3495596488 9483' --samples 1 --header 16 --align 64 --explain 5
printf 'a 1 400\na 2 400\nr 1 300\na 3 200\n' |
  expect_report '2809568455 6538' --samples 1 --limit 900 --jobs 1
printf '# nothing yet\n' | expect_report '3897192182 2458' --min-block 2000 --align 64
printf 'a 1 100\na 2 100\n' | expect_report '2183832415 3185' --samples 0 --explain growth --spare 2

expect_exit 2 "$PROGRAM" missing
expect_text err 'no such file or folder'

expect_exit 0 "$PROGRAM" --help
expect_text out usage
