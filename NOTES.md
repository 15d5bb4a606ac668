# Notes

## Open questions about the spec
None.

## Rules that must always hold
1. At every sample, payload and the waste categories add up exactly to the region's size.
2. A policy that failed a request never ranks above one that served them all.
3. Every policy sees the same events in the same order.
4. Each policy takes the hole that its name promises, and is charged for the holes that a plain
   list would have examined to find it.
5. No two live blocks share a byte, and a block keeps its contents, as defined below, until
   it's freed.
6. A trace is either refused or replayed whole. One with a mistake in it is refused, with the
   line's number.
7. The report is the same, byte for byte, whatever `--jobs` is.
8. No more than `--jobs` regions take memory at any time, with or without `--explain`.
9. The bytes of an explanation's live blocks and holes add up exactly to its region's size.
10. Freeing a listed pin's blocks at that moment would leave just the hole, or give back just the
    bytes, that `if freed` shows.
11. Explaining changes nothing in the usual report, and a moment that's in both has the same numbers
    in both.
12. With `--explain`, ten million events take at most three times as long as without, whatever
    `--jobs` is. A run without it spends no time or memory on explaining.
13. `--spare` changes only the order and the places in the ranking, and adds its one line.
14. Sparing more space never gives first place to a policy that examined more holes.
15. Under every policy, a hole counts as slivers exactly when it's smaller than the number in the
    report's third line.

## Other rules
- A region starts empty and grows on demand, up to `--limit`.
- Space comes before search work, which only breaks ties, except among the policies that `--spare`
  makes close. Those come first, by fewest holes examined and then by smallest peak.
- A policy is close if none failed fewer requests, and its peak is at most `--spare` percent above
  the smallest of such policies, by the exact bytes. `--spare 0` gives the usual order.
- So if any policy served every request, one that failed is never close, and its peak is never "the
  smallest". If they all failed, those that failed least come first, and `--spare` applies to them.
- `--spare` is from 0 to 1000, in decimal digits that may be followed by a point and one more digit.
  Leading zeros are allowed, and `2.`, `.5`, `+2` and `2%` aren't.
- The line that `--spare` adds is printed whenever the option is given, even if every policy failed.
- A block's contents are its first 4 KiB, and a move carries only those.
- Only a newline ends a line. A carriage return in a comment is a mistake if anything but spaces,
  tabs and carriage returns follows it on that line. It's reported ahead of the line's other
  mistakes.
- A last line with no newline is accepted.
- `--jobs` is a whole number of at least 1, and is 4 by default. More than 4 acts as 4, however many
  digits it has.
- A failed resize leaves its block as it was. If an allocation failed, freeing that id does nothing,
  and resizing it tries to allocate again, as in C.
- A size of 0 gets the smallest block.
- A size over 2^56 is a mistake in the trace. With no `--limit`, a region stops at 128 TiB, which is
  a process's whole address space. K, M, G and T in `--limit` are powers of 1,024.
- Next fit resumes at the start of the hole that holds the place where its last successful search
  ended, or else at the next hole above it.
- Of moments that tie for worst, the earliest is shown. Moments on the same line share a map, and an
  empty region has none. Each map has its own scale.
- Policies that tie on failures, peak and search work share a place, with or without `--spare`. An
  empty trace is a four-way tie.
- "Extra space" compares a peak with the smallest of those that served every request, which under
  `--spare` may not be the winner's. It isn't given for a policy that failed.
- The line in `--explain` is decimal digits alone, with no sign, and may have any number of them.
- A region that never held a block has its peak and its most waste before any event, so explaining
  either gives `No such moment.`
- A region that never grew while bytes lay in holes has no worst growth. Slivers don't count.
- A resize that grows into the hole after its block `stayed in place`. One that moves to a hole
  `took a hole`, even if the region shrinks as a result.
- The blocks below the first hole are in no pin.
- `oldest line` is printed without commas, like every other line's number.
