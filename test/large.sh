#!/bin/sh
# Replays millions of events through the built program, $PROGRAM. It runs in an empty folder.
set -eu

# Replays a trace, and checks the count of events, each sample's sum and that all four are ranked.
replay() {
  event_count=$1
  shift
  timeout 60 "$PROGRAM" --samples 100 "$@" | tr -d , > report
  grep -qF "Events: $event_count." report
  awk '$1 == "sample" { rows++; if ($3 != $4 + $5 + $6 + $7 + $8) wrong++ }
    /^[1-4]\. / { ranked++ }
    END { exit !(rows == 400 && ranked == 4 && !wrong) }' report
}

# Three million random events on up to 200,000 blocks, most of them small.
awk 'BEGIN {
  srand(1)
  for (i = 0; i < 3000000; i++) {
    id = int(rand() * 200000)
    size = int(rand() * (rand() < 0.05 ? 8000 : 200))
    if (!live[id]) { print "a", id, size; live[id] = 1 }
    else if (rand() < 0.2) print "r", id, size
    else { print "f", id; live[id] = 0 }
  }
}' > random
replay 3000000 random
replay 3000000 random --limit 20M
grep -q '^No policy served every request' report

# A long-running server's trace, with enough holes that leaves are looked up ahead. The checksums
# are of the reports of the plain version, from before the program was tuned. Those didn't have
# today's third and fourth lines.
checksum() { "$PROGRAM" "$@" | sed 3,4d | cksum; }
awk 'function below(n) { seed = seed * 48271 % 2147483647; return seed % n }
function size(kind) { kind = below(200); return 8 + below(kind < 180 ? 249 : kind < 199 ? 4000 : 65000) }
BEGIN {
  seed = 1
  for (i = 0; i < 2000000; i++) {
    if (count > 0 && below(20) == 0) {
      at = below(count); bytes = size()
      print "r", live[at], bytes, i; live[at] = i
    } else if (count < 64 || below(10) < (count < 150000 ? 6 : 4)) {
      print "a", i, size(); live[count + 0] = i; count++
    } else {
      at = below(10) < 7 ? count - 1 - below(64) : below(count)
      print "f", live[at]; count--; live[at] = live[count]
    }
  }
}' > server
test "$(checksum server)" = "1583093759 9538"
test "$(checksum server --align 8 --min-block 16 --limit 90M)" = "895328536 9306"
for jobs in 1 2 3; do
  test "$(cat server | checksum --jobs $jobs)" = "1583093759 9538"
done

# Half a million holes, and then half a million requests that fit none of them. An allocator that
# really walked its list would take many minutes.
awk 'BEGIN {
  for (i = 0; i < 1000000; i++) print "a", i, 24
  for (i = 0; i < 1000000; i += 2) print "f", i
  for (i = 0; i < 1000000; i += 2) print "a", i, 100
}' > comb
replay 2000000 comb
test "$(grep -cE '^1\. .* 88000000 +0\.0% +250000000000 ' report)" = 4

# A server that doubles a buffer up to 16 MiB for each request. Copying all of the buffer at each
# move would take minutes.
awk 'BEGIN {
  for (request = 0; request < 80000; request++) {
    print "a", 1, 4096
    for (k = 13; k <= 24; k++) { print "a", k, 2 ^ (k - 1); print "r", 1, 2 ^ k }
    print "f", 1
    for (k = 13; k <= 24; k++) print "f", k
  }
}' > doubling
replay 3040000 doubling

# A heap of 2 GB, with one region at a time.
awk 'BEGIN { for (i = 0; i < 2000; i++) print "a", i, 1000000 }' | replay 2000 --jobs 1
test "$(grep -cE '^1\. .* 0 +2000032000 ' report)" = 4

# Blocks and offsets past 32 bits.
printf 'a 1 5000000000\na 2 8\nf 1\na 3 4500000000\n' | "$PROGRAM" > report
test "$(grep -cE '^1\. .* 5,000,000,048 ' report)" = 4

# Addresses past what 32 bits can count, even in units of the alignment.
printf 'a 1 50000000000\na 2 8\nf 1\na 3 45000000000\n' | "$PROGRAM" > report
test "$(grep -cE '^1\. .* 0 +50,000,000,048 ' report)" = 4
