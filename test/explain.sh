#!/bin/sh
# Explains moments of large traces with the built program, $PROGRAM. It runs in an empty folder.
set -eu

. "$(dirname "$0")/traces.sh"

# Saves a report with an explanation in `explained`, with no commas and single spaces. Checks that
# it begins with the usual report, which is in `usual`, and that each policy's blocks add up.
explain() {
  timeout 60 "$PROGRAM" --explain "$@" > printed
  head -c "$(wc -c < usual)" printed | cmp - usual
  tr -d , < printed | tr -s ' ' > explained
  awk '$1 == "explained" { left[++count] = $3 }
    $1 == "live" { left[count] -= $3 }
    $1 == "holes" && $2 == "from" { left[count] -= $5 }
    END { exit !(count == 4 && !left[1] && !left[2] && !left[3] && !left[4]) }' explained
}

expect_in_all_four() {
  test "$(grep -cxF -- "$1" explained)" = 4 ||
    { echo "expected '$1' in: $(cat explained)"; exit 1; }
}

# Ten million events. A block of 48 bytes from line 3,000,003 parts two holes that together would
# have room for the last request. Before it and after it, small blocks come and go.
awk 'function churn(count,   i) {
  for (i = 0; i < count; i += 4) { print "a 8 100"; print "a 9 200"; print "f 8"; print "f 9" }
}
BEGIN {
  churn(3000000)
  print "# the pin comes next but one"
  print "a 1 299992"; print "a 2 40"; print "a 3 199992"; print "a 4 8"
  churn(6999992)
  print "r 2 39 5"; print "f 1"; print "f 3"; print "a 6 415080"
}' > pinned
"$PROGRAM" pinned > usual
grep -qF 'Events: 10,000,000.' usual
explain growth pinned
expect_in_all_four 'Requested: 415080. Block needed: 415088. Result: grew the region.'
expect_in_all_four '1. 3000003 300000 1 48 300000 200000 500048'
expect_in_all_four '2. 3000005 500048 2 415120 200000 end 615120'

# Half a million pins of one weight, of which the lowest are listed.
comb 1000000 24 > comb
"$PROGRAM" comb > usual
explain 1500000 --jobs 1 < comb
expect_in_all_four 'live 500000 16000000 32'
expect_in_all_four 'holes from 32 500000 16000000 32'
expect_in_all_four '1. 2 32 1 32 32 32 96'
expect_in_all_four '5. 10 288 1 32 32 32 96'

# A million random events, with enough holes that leaves are looked up ahead, under a tight limit.
random_events 1000000 > random
"$PROGRAM" --limit 30M random > usual
for when in peak waste growth failure 777777; do explain $when --limit 30M random; done

# The largest region, which ends at 128 TiB.
printf 'a 1 140737488355288\na 2 8\nf 1\n' > vast
"$PROGRAM" vast > usual
explain 3 vast
expect_in_all_four 'holes from 70368744177664 1 140737488355296 140737488355296'
expect_in_all_four '1. 2 140737488355296 1 32 140737488355296 end 140737488355328'
