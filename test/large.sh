#!/bin/sh
# Replays millions of events through the built program, $PROGRAM. It runs in an empty folder.
set -eu

. "$(dirname "$0")/traces.sh"

# Replays a trace, and checks the count of events, each sample's sum and that all four are ranked.
replay() {
  event_count=$1
  shift
  timeout 60 "$PROGRAM" --samples 100 "$@" | tr -d , > report
  grep -qF "Events: $event_count." report
  awk '$1 == "sample" { rows++; if ($3 != $4 + $5 + $6 + $7 + $8) wrong++ }
    /^[1-4]\. / { ranked++ }
    END { exit !(rows == 400 && ranked == 4 && !wrong) }' report
}

# Takes a pattern that all four rows of the last report's ranking have to match.
expect_four_way_tie() {
  test "$(grep -cE "^1\\. .* $1 " report)" = 4 ||
    { echo "expected four winners with '$1' in: $(cat report)"; exit 1; }
}

# Takes the checksum of the report that the plain version printed, before the program was tuned, and
# then the program's arguments. Those reports didn't have today's third and fourth lines.
expect_as_before_tuning() {
  checksum=$1
  shift
  "$PROGRAM" "$@" | sed 3,4d > report
  test "$(cksum < report)" = "$checksum" || {
    echo "fits $*: expected the checksum $checksum, from before the tuning, for: $(cat report)"
    exit 1
  }
}

# Three million random events, with no limit and then with one that's too tight for any policy.
random_events 3000000 > random
replay 3000000 random
replay 3000000 random --limit 20M
grep -q '^No policy served every request' report

# A long-running server's trace, with enough holes that leaves are looked up ahead.
server 2000000 150000 6 1 > server
expect_as_before_tuning '1583093759 9538' server
expect_as_before_tuning '895328536 9306' server --align 8 --min-block 16 --limit 90M
for jobs in 1 2 3; do
  cat server | expect_as_before_tuning '1583093759 9538' --jobs $jobs
done

# Half a million holes, and then half a million requests that fit none of them. An allocator that
# really walked its list would take many minutes.
comb 1000000 24 > comb
awk 'BEGIN { for (i = 0; i < 1000000; i += 2) print "a", i, 100 }' >> comb
replay 2000000 comb
expect_four_way_tie '88000000 +0\.0% +250000000000'

# A server that doubles a buffer up to 16 MiB for each request. Copying all of the buffer at each
# move would take minutes.
awk 'BEGIN {
  for (request = 0; request < 80000; request++) {
    print "a", 1, 4096
    for (k = 13; k <= 24; k++) { print "a", k, 2 ^ (k - 1); print "r", 1, 2 ^ k }
    print "f", 1
    for (k = 13; k <= 24; k++) print "f", k
  }
}' > doubling
replay 3040000 doubling

# A heap of 2 GB, with one region at a time.
equal_blocks 2000 1000000 | replay 2000 --jobs 1
expect_four_way_tie '0 +2000032000'

# Blocks and offsets past 32 bits.
printf 'a 1 5000000000\na 2 8\nf 1\na 3 4500000000\n' | "$PROGRAM" > report
expect_four_way_tie '5,000,000,048'

# Addresses past what 32 bits can count, even in units of the alignment.
printf 'a 1 50000000000\na 2 8\nf 1\na 3 45000000000\n' | "$PROGRAM" > report
expect_four_way_tie '0 +50,000,000,048'
