#!/bin/sh
# Checks that runs take no more memory than README.md says to allow. Run it in an empty folder on a
# machine with 12 GB and GNU time, with the built program in $PROGRAM.
set -eu

# Prints what README.md says to allow for `trace` and its `report`, in MB, with this many jobs.
estimate() {
  tr -d , < report | awk '/^[1-4]\. [a-z]+ fit / { print $5 }' | sort -rn | head -n "$1" |
    awk '{ peaks += $1 } END { printf "%d", peaks / 1e6 }'
}

too_low=0
check() {
  for jobs in 4 2 1; do
    /usr/bin/time -o usage -f '%e %M' "$PROGRAM" --jobs $jobs trace > report
    read -r seconds kibibytes < usage
    used=$((kibibytes * 1024 / 1000000))
    allowed=$(estimate $jobs)
    echo "$1, --jobs $jobs: $seconds s, $used MB used, $allowed MB allowed"
    test "$used" -le "$allowed" || too_low=$((too_low + 1))
  done
}

awk 'BEGIN { n = 3000000
  for (i = 0; i < n; i++) print "a", i, 24
  for (i = 0; i < n; i += 2) print "f", i
  for (i = 0; i < n; i++) { print "a", n, 24; print "f", n }
}' > trace
check "small blocks and holes"

echo "The estimate was too low for $too_low runs."
test $too_low = 0
