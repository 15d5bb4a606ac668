#!/bin/sh
# Checks that ten million events take at most three times as long with --explain as without. Run it
# in an empty folder on a quiet machine with 8 GB, with the built program in $PROGRAM.
set -eu

milliseconds() {
  started=$(date +%s%N)
  "$PROGRAM" "$@" trace > report
  echo $((($(date +%s%N) - started) / 1000000))
}

# Explains the trace's end, which takes the longest second replay. Compares the medians of three
# runs, which take turns since a machine's speed drifts. `--jobs 3` has the same rounds as 2.
check() {
  name=$1
  shift
  for jobs in 1 2 4; do
    rm -f without with
    for _ in 1 2 3; do
      milliseconds "$@" --jobs $jobs >> without
      milliseconds "$@" --jobs $jobs --explain 10000000 >> with
    done

    without=$(sort -n without | sed -n 2p)
    with=$(sort -n with | sed -n 2p)
    echo "$name, --jobs $jobs: $without ms without, $with ms with"
    test "$with" -le $((3 * without))
  done
}

# These lines make every worst moment come at once, so the usual report has little to draw.
start='print "a 0 20000000000\na 1 100\nf 0\na 2 100\nf 1\nf 2"'

awk "BEGIN { $start"'; for (i = 6; i < 10000000; i++) print "a", i, 100 }' > trace
check "ten million live blocks"

awk "BEGIN { $start"'; n = 6666662
  for (i = 0; i < n; i++) print "a", i, 100
  for (i = 0; i < n; i += 2) print "f", i
}' > trace
check "three million pins"

# Allocations fail, and resizes serve them in another order, which isn't that of their slots.
awk "BEGIN { $start"'; n = 4999997
  for (i = 0; i < n; i++) print "a", i, "40000000000"
  for (i = 0; i < n; i++) print "r", i * 3090169 % n, 100
}' > trace
check "five million shuffled blocks" --limit 30G

# The same, with the smallest blocks that leave some holes too small to use.
awk 'BEGIN { print "a 0 2000000000\na 1 100\nf 0\na 2 100\nf 1\nf 2"; n = 4999997
  for (i = 0; i < n; i++) print "a", i, "4000000000"
  for (i = 0; i < n; i++) print "r", i * 3090169 % n, 32
}' > trace
check "five million small shuffled blocks" --limit 3G

# The same, with even less to draw, and five pins that share all the blocks.
awk 'BEGIN { print "a 0 1000000000\na 1 100\nf 0\na 2 1500000000\nf 1\nf 2"; n = 4999994
  for (i = 0; i < n; i++) print "a", i, "4000000000"
  for (i = 0; i < n; i++) print "r", i * 3090169 % n, 32
  for (i = 0; i < n; i += 1000000) print "f", i * 3090169 % n
}' > trace
check "five huge pins of shuffled blocks" --limit 3G
