#!/bin/sh
# Checks that ten million events take at most three times as long with --explain as without. Run it
# in an empty folder on a quiet machine with 8 GB, with the built program in $PROGRAM.
set -eu

. "$(dirname "$0")/../test/traces.sh"

milliseconds() {
  started=$(date +%s%N)
  "$PROGRAM" "$@" trace > report
  echo $((($(date +%s%N) - started) / 1000000))
}

# Explains the trace's end, which takes the longest second replay. Compares the medians of three
# runs, which take turns since a machine's speed drifts. `--jobs 3` has the same rounds as 2.
check() {
  name=$1
  shift
  for jobs in 1 2 4; do
    rm -f without with
    for _ in 1 2 3; do
      milliseconds "$@" --jobs $jobs >> without
      milliseconds "$@" --jobs $jobs --explain 10000000 >> with
    done

    without=$(sort -n without | sed -n 2p)
    with=$(sort -n with | sed -n 2p)
    echo "$name, --jobs $jobs: $without ms without, $with ms with"
    test "$with" -le $((3 * without))
  done
}

# Six events that make every worst moment come at once, so the usual report has little to draw.
# Takes the size of a hole, and of a request that's made while it's there.
opening() { printf 'a 0 %s\na 1 100\nf 0\na 2 %s\nf 1\nf 2\n' "$1" "$2"; }

# Allocations fail, and resizes serve them in another order, which isn't that of their slots. Takes
# the number of blocks, a size that fails, the size that's served, and how many of the blocks to
# free afterwards, a million apart.
shuffled() {
  equal_blocks "$1" "$2"
  awk -v count="$1" -v size="$3" -v frees="$4" 'function id(i) { return i * 3090169 % count }
  BEGIN {
    for (i = 0; i < count; i++) print "r", id(i), size
    for (i = 0; i < frees; i++) print "f", id(i * 1000000)
  }'
}

{ opening 20000000000 100; equal_blocks 9999994 100; } > trace
check "ten million live blocks"

{ opening 20000000000 100; comb 6666662 100; } > trace
check "three million pins"

{ opening 20000000000 100; shuffled 4999997 40000000000 100 0; } > trace
check "five million shuffled blocks" --limit 30G

# The same, with the smallest blocks that leave some holes too small to use.
{ opening 2000000000 100; shuffled 4999997 4000000000 32 0; } > trace
check "five million small shuffled blocks" --limit 3G

# The same, with even less to draw, and five pins that share all the blocks.
{ opening 1000000000 1500000000; shuffled 4999994 4000000000 32 5; } > trace
check "five huge pins of shuffled blocks" --limit 3G
