#!/bin/sh
# Checks that runs take no more memory than README.md says to allow. Run it in an empty folder on a
# machine with 12 GB, GNU time, gcc and Python, with the built program in $PROGRAM.
set -eu

. "$(dirname "$0")/../test/traces.sh"

# Prints what README.md says to allow for `trace` and its `report`, in MB, with this many jobs.
estimate() {
  tr -d , < report | awk '/^[1-4]\. [a-z]+ fit / { print $5 }' | sort -rn | head -n "$1" |
    awk -v jobs="$1" -v events="$events" -v live="$most_live" '{ peaks += $1 }
      END { printf "%d", (peaks + 80 * (jobs + 1) * live + 30 * events) / 1e6 + 50 }'
}

too_low=0
check() {
  events=$(wc -l < trace)
  most_live=$(awk '$1 == "a" && ++live > most { most = live } $1 == "f" { live-- }
    END { print most }' trace)
  echo "$1: $events events, $most_live live blocks"
  for jobs in 4 2 1; do
    /usr/bin/time -o usage -f '%e %M' "$PROGRAM" --jobs $jobs trace > report
    read -r seconds kibibytes < usage
    used=$((kibibytes * 1024 / 1000000))
    allowed=$(estimate $jobs)
    echo "  --jobs $jobs: $seconds s, $used MB used, $allowed MB allowed," \
      "$((100 * (allowed - used) / used))% above"
    test "$used" -le "$allowed" || too_low=$((too_low + 1))
  done
}

# These are the traces in README.md's table. Python parses its own library, over and over.
gcc -O2 -shared -fPIC "$(dirname "$0")/record.c" -o record.so
python=$(python3 -c 'import sys; print(sys.executable)')
PYTHONHASHSEED=0 PYTHONMALLOC=malloc LD_PRELOAD=./record.so "$python" -c '
import ast, collections, glob, itertools, os
trees = collections.deque(maxlen=30)
for name in itertools.cycle(sorted(glob.glob(os.path.dirname(os.__file__) + "/*.py"))):
    trees.append(ast.parse(open(name, "rb").read()))
' 3>&1 | head -n 20000000 > trace
check "a Python run"

server 20000000 1000000 7 1 > trace
check "a server"

server 30000000 6000000 7 12 > trace
check "a server with small blocks"

seeded_awk 'BEGIN {
  for (i = 0; i < 200000; i++) {
    id = below(20000)
    if (live[id]++) print "f", id
    print "a", id, 1 + below(220000)
  }
}' > trace
check "a cache"

equal_blocks 2000 1000000 > trace
check "huge blocks"

comb 3000000 24 > trace
awk 'BEGIN { n = 3000000; for (i = 0; i < n; i++) { print "a", n, 24; print "f", n } }' >> trace
check "small blocks and holes"

# Each of these makes one kind of bookkeeping as large as it can.
equal_blocks 1700000 8 > trace
check "a table of ids that has just doubled"

awk 'BEGIN { print "a 1 8"
  for (i = 1; i < 10000000; i++) print "r 1", 1000000 + i % 1000
}' > trace
check "events that are too large to pack"

awk 'BEGIN { n = 2000000
  for (i = 0; i < n; i++) print "a", i, 8
  for (size = 40; size < 128; size += 32) for (i = 0; i < n; i++) print "r", i * 1009 % n, size
}' > trace
check "moves that wait for a worst moment to be drawn"

echo "The estimate was too low for $too_low runs."
test $too_low = 0
