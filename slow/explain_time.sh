#!/bin/sh
# Checks that ten million events take at most three times as long with --explain as without. Run it
# in an empty folder on a quiet machine with 8 GB, with the built program in $PROGRAM.
set -eu

# Prints the median of three runs, in milliseconds.
milliseconds() {
  for _ in 1 2 3; do
    start=$(date +%s%N)
    "$PROGRAM" "$@" trace > report
    echo $((($(date +%s%N) - start) / 1000000))
  done | sort -n | sed -n 2p
}

# Explains the trace's end, which takes the longest second replay.
check() {
  name=$1
  shift
  without=$(milliseconds "$@")
  with=$(milliseconds "$@" --explain 10000000)
  echo "$name: $without ms without, $with ms with"
  test "$with" -le $((3 * without))
}

# These lines make every worst moment come at once, so the usual report has little to draw.
start='print "a 0 20000000000\na 1 100\nf 0\na 2 100\nf 1\nf 2"'

awk "BEGIN { $start"'; for (i = 6; i < 10000000; i++) print "a", i, 100 }' > trace
check "ten million live blocks"

awk "BEGIN { $start"'; n = 6666662
  for (i = 0; i < n; i++) print "a", i, 100
  for (i = 0; i < n; i += 2) print "f", i
}' > trace
check "three million pins"

# Allocations fail, and resizes serve them in another order, so the blocks have to be sorted.
awk "BEGIN { $start"'; n = 4999997
  for (i = 0; i < n; i++) print "a", i, "40000000000"
  for (i = 0; i < n; i++) print "r", i * 3090169 % n, 100
}' > trace
check "five million shuffled blocks" --limit 30G
check "the same, a policy at a time" --limit 30G --jobs 1

# The same, with the smallest blocks that leave some holes too small to use.
awk 'BEGIN { print "a 0 2000000000\na 1 100\nf 0\na 2 100\nf 1\nf 2"; n = 4999997
  for (i = 0; i < n; i++) print "a", i, "4000000000"
  for (i = 0; i < n; i++) print "r", i * 3090169 % n, 32
}' > trace
check "five million small shuffled blocks" --limit 3G --jobs 1
