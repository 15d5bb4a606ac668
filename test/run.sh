#!/bin/sh
# Tests the output and exit codes of the built program, $PROGRAM. It runs in an empty folder.
set -eu

here=$(dirname "$0")
two_holes=$here/../examples/two_holes.trace
close_peaks=$here/../examples/close_peaks.trace

fail() {
  echo "$1"
  exit 1
}

# Runs the program, saves what it prints in the files out and err, and checks its exit code.
expect_exit() {
  expected_code=$1
  shift
  code=0
  "$PROGRAM" "$@" > out 2> err || code=$?
  test "$code" = "$expected_code" ||
    fail "fits $*: expected exit code $expected_code, but got $code: $(cat err)"
}

expect_text() {
  grep -qF -- "$2" "$1" || fail "expected '$2' in $1, but got: $(cat "$1")"
}

# Takes an exit code, part of the message and then the program's arguments.
expect_refusal() {
  refusal_code=$1 message=$2
  shift 2
  expect_exit "$refusal_code" "$@"
  expect_text err "$message"
  test ! -s out || fail "fits $*: expected no report, but got: $(cat out)"
}

# Takes the name of a whole report in test/reports, and then the program's arguments.
expect_report() {
  name=$1
  shift
  expect_exit 0 "$@"
  diff -u "$here/reports/$name.txt" out || fail "fits $*: expected test/reports/$name.txt"
}

lines() { printf '%s\n' "$@"; }

## Reading the trace

lines 'a 1 100' 'a 2 20' 'f 1' > good
expect_exit 0 good
expect_text out 'Events: 3.'

lines 'a 1 100' 'f 2' > bad
expect_refusal 1 'line 2' bad
expect_refusal 2 'no such file or folder' missing

# Carriage returns and blanks may end a comment's line, and the last line needs no newline.
printf '# recorded\r\na 1 100 # first\r\r\na 2 20 # second\r \t\r\nf 1\r\na 3 40' |
  expect_report carriage_returns --samples 1

# A byte order mark is skipped. If the last line was cut off from `f 12`, it frees block 1.
printf '\357\273\277a 1 100\na 12 500\nf 1' | expect_report cut_off_id --samples 1 -

# A resize can't take a live block's id, whether that's written in decimal or in hex.
lines 'a 0x10 8' '# a note' 'a 32 8' 'r 16 40 0x20' | expect_refusal 1 'line 4'

# A resize to 0 keeps its block, so the peak is 3,056 and not 2,016.
lines 'a 1 1000' 'a 2 100' 'f 1' 'r 2 0' 'a 3 2000' | expect_report resize_to_zero --samples 0

## Reading the options

expect_exit 0 --help
expect_text out usage

expect_refusal 2 --explain --explain 0 < good
expect_refusal 2 --spare --spare 2.55 < good
expect_refusal 2 --spare --spare 1000.1 < good

## --jobs

# With one job and a tight limit, only best fit serves every request.
lines 'a 1 200' 'a 2 20' 'a 3 100' 'a 4 20' 'f 1' 'f 3' 'a 5 100' 'a 6 200' 'r 2 24' > nine_events
expect_report jobs_1 --jobs 1 --limit 400 --samples 1 nine_events

# Three jobs leave one policy for a second round.
expect_report jobs_3 --jobs 3 --samples 0 < nine_events

# There may be more jobs than policies.
lines 'a 1 100' 'r 1 300' 'f 1' | expect_report jobs_16 --jobs 16 --samples 0

# Each policy in turn needs wide addresses.
lines 'a 1 50000000000' 'a 2 8' 'f 1' 'a 3 45000000000' |
  expect_report jobs_1_wide --jobs 1 --samples 0

## Slivers and most waste

# The sample after the free shows more waste than `most waste` does.
lines 'a 1 10000' 'a 2 8' 'f 1' | expect_report most_waste_passes_over_frees

# A hole of 496 bytes counts as slivers, since no request would fit in it.
lines 'a 1 1000' 'a 2 1000' 'r 1 500' 'a 3 500' > large_requests
expect_report slivers_under_512 --samples 1 < large_requests

# One small request at the end makes that same hole usable.
{ cat large_requests; lines 'f 3' 'a 4 8'; } | expect_report slivers_under_32 --samples 1

# The smallest request may be a resize, and its block depends on the layout.
lines 'a 1 3000' 'a 2 1960' 'a 3 2000' 'r 1 2030' 'r 2 1000' |
  expect_report slivers_by_a_resize --samples 1 --header 16 --align 64 --explain 5

# It may also be a request that failed.
lines 'a 1 400' 'a 2 400' 'r 1 300' 'a 3 200' |
  expect_report slivers_by_a_failure --samples 1 --limit 900 --jobs 1

# With no requests, the threshold is the smallest block.
lines '# nothing yet' | expect_report slivers_with_no_requests --min-block 2000 --align 64

## --explain

# Best fit's peak is on another line than the others'.
expect_report explain_peak --samples 0 --explain peak "$two_holes"

# Line 9 is a comment, so it stands for the free on line 8.
expect_report explain_comment_line --samples 0 --explain 9 < "$two_holes"

# Three policies fail, and best fit has no such moment.
expect_report explain_failure --samples 0 --limit 400 --jobs 1 --explain failure < "$two_holes"

# A block keeps its oldest line through a change of id, and the next block with its old id doesn't.
lines 'a 0x10 200' 'a 0x20 24' 'a 0x30 24' 'a 0x40 300' 'a 0x50 24' 'f 0x10' \
  'r 0x30 500 0x60' 'a 0x30 100' 'f 0x40' 'f 0x50' 'r 0x60 480' |
  expect_report explain_waste --samples 0 --explain waste

# There are more than five pins, and holes in many rows.
lines 'a 1 1016' 'a 2 100' 'a 3 1016' 'a 4 100' 'a 5 100' 'a 6 2040' 'a 7 100' 'a 8 120' \
  'a 9 100' 'a 10 248' 'a 11 100' 'a 12 504' 'a 13 100' 'a 14 100' 'a 15 100' 'f 1' 'f 3' 'f 6' \
  'f 8' 'f 10' 'f 12' 'f 14' 'a 16 72' 'a 17 3000' |
  expect_report explain_growth --samples 0 --explain growth

# A line past the end stands for the last event. The pin keeps the line of its failed allocation.
lines '# a failed allocation, served later by a resize' 'a 1 200' 'a 2 500' 'a 3 24' 'r 2 100' \
  'f 3' '# the end' | expect_report explain_past_the_end --samples 0 --limit 400 --explain 999

# An empty region has no map and no pins.
lines 'a 1 100' 'f 1' 'a 2 8' | expect_report explain_empty_region --samples 0 --explain 2

# A region that never grew while it had holes has no worst growth.
lines 'a 1 100' 'a 2 100' | expect_report explain_no_growth --samples 0 --explain growth --spare 2

# A resize that moved its block shows the old place as a hole, which its search never saw.
lines 'a 1 100' 'a 2 24' 'a 3 200' 'a 4 24' 'f 1' 'r 3 400' |
  expect_report explain_moved_block --samples 0 --explain growth

# The header isn't a multiple of the alignment.
lines 'a 1 100' 'a 2 61' 'a 3 150' 'a 4 60' 'f 1' 'f 3' 'a 5 90' 'a 6 110' 'a 7 70' |
  expect_report explain_odd_layout --samples 0 --header 12 --align 8 --min-block 16 --explain peak

# A request fails in a region that's past the reach of narrow addresses.
lines 'a 1 36000000000' 'a 2 8' 'f 1' 'a 3 37000000000' |
  expect_report explain_wide_failure --samples 0 --limit 40G --explain failure

# The limit is past that reach, but the region stays small.
lines 'a 1 100' 'a 2 8' 'f 1' 'r 2 50000000000' |
  expect_report explain_narrow_failure --samples 0 --limit 40G --explain failure --jobs 2

# A region that never held a block has no peak to explain.
lines 'a 1 8' 'r 1 9' 'f 1' | expect_report explain_no_peak --samples 1 --limit 0 --explain peak

## --spare

# First and worst fit peak at 7.5% above best fit, and next fit at 10% above. So these three runs
# are won by next, first and best fit.
expect_report spare_10 --samples 0 --spare 10 "$close_peaks"
expect_report spare_7.5 --samples 0 --spare 7.5 < "$close_peaks"
expect_report spare_7.4 --samples 0 --spare 7.4 < "$close_peaks"

# If every policy failed, only those that failed least are close.
{ cat "$close_peaks"; lines 'a 14 5000'; } |
  expect_report spare_all_failed --samples 0 --limit 1400 --spare 10

# A peak whose extra space is shown as 4.4% is a little more than that, so it isn't close.
lines 'a 1 200' 'a 2 408' 'a 3 88' 'a 4 24' 'a 5 200' 'a 6 200' 'a 7 56' 'a 8 408' \
  'f 1' 'f 3' 'f 5' 'f 7' 'a 9 120' 'a 10 40' 'a 11 40' 'a 12 152' 'a 13 152' 'a 14 72' |
  expect_report spare_exact_bytes --samples 0 --spare 4.4

# Every policy is close, and of those that searched least, the smallest peak wins.
expect_report spare_1000 --samples 0 --jobs 1 --spare 1000 --explain peak < "$two_holes"

# An empty trace is a four-way tie, and still gets the line that --spare adds.
expect_report spare_empty_trace --spare 0 < /dev/null
