# Prints the large traces that the scripts in test/ and slow/ share. They read this file with `.`.

# Runs awk, with the program as the last argument. It can call below(n) for a random number under n,
# which is the same on every run and in every awk.
seeded_awk() {
  awk -v seed=1 "$@"' function below(n) { seed = seed * 48271 % 2147483647; return seed % n }'
}

# Takes how many blocks to allocate, and their size.
equal_blocks() {
  awk -v count="$1" -v size="$2" 'BEGIN { for (i = 0; i < count; i++) print "a", i, size }'
}

# The same, and then frees every other block, starting with the first.
comb() {
  equal_blocks "$1" "$2"
  awk -v count="$1" 'BEGIN { for (i = 0; i < count; i += 2) print "f", i }'
}

# Takes how many events to make. They're on up to 200,000 blocks, most of them small.
random_events() {
  seeded_awk -v events="$1" 'BEGIN {
    for (i = 0; i < events; i++) {
      id = below(200000)
      size = below(below(20) == 0 ? 8000 : 200)
      if (!live[id]) { print "a", id, size; live[id] = 1 }
      else if (below(5) == 0) print "r", id, size
      else { print "f", id; live[id] = 0 }
    }
  }'
}

# A long-running server, which mostly frees its recent blocks. Takes these, in order:
#   events  how many to make
#   most    the number of live blocks to level off at
#   growth  how many of ten events allocate, resizes aside, until then
#   scale   what to divide the sizes by
server() {
  seeded_awk -v events="$1" -v most="$2" -v growth="$3" -v scale="$4" '
  function size(kind) {
    kind = below(200)
    return 8 + int(below(kind < 180 ? 249 : kind < 199 ? 4000 : 65000) / scale)
  }
  BEGIN {
    for (i = 0; i < events; i++) {
      if (count > 0 && below(20) == 0) {
        at = below(count); bytes = size()
        print "r", live[at], bytes, i; live[at] = i
      } else if (count < 64 || below(10) < (count < most ? growth : 4)) {
        print "a", i, size(); live[count + 0] = i; count++
      } else {
        at = below(10) < 7 ? count - 1 - below(64) : below(count)
        print "f", live[at]; count--; live[at] = live[count]
      }
    }
  }'
}
