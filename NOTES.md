# Notes

## Rules that must always hold
1. At every sample, payload and the waste categories add up exactly to the region's size.
2. A policy that failed a request never ranks above one that served them all.
3. Every policy sees the same events in the same order.
4. Each policy takes the hole that its name promises, and is charged for the holes that a plain
   list would have examined to find it.
5. No two live blocks share a byte, and a block keeps its contents, which are its first 4 KiB, until
   it's freed.
6. A trace is either refused or replayed whole. One with a mistake in it is refused, with the
   line's number.
7. Under every policy, a hole counts as slivers exactly when it's smaller than the number in the
   report's third line.
8. `--jobs` changes no byte of the report, and no more than that many regions take memory at any
   time, with or without `--explain`.
9. `--spare` changes only the order and the places in the ranking, and adds its one line, even if
   every policy failed. `--spare 0` gives the usual order, and sparing more never gives first place
   to a policy that examined more holes.
10. The bytes of an explanation's live blocks and holes add up exactly to its region's size.
11. Freeing a listed pin's blocks at that moment would leave just the hole, or give back just the
    bytes, that `if freed` shows.
12. Explaining changes nothing in the usual report, and a moment that's in both has the same numbers
    in both.
13. With `--explain`, ten million events take at most three times as long as without, whatever
    `--jobs` is. A run without it spends no time or memory on explaining.

## Other rules
- `--jobs`, `--spare` and the line in `--explain` may have any number of digits. The last two take
  decimal digits with no sign, and leading zeros are allowed. `--spare` may end with a point and one
  more digit, so `2.`, `.5`, `+2` and `2%` are refused.
- With no `--limit`, a region stops at 128 TiB, which is a process's whole address space.
- A byte order mark at the start of a trace is skipped.
- A size over 2^56 is a mistake in the trace. An allocation of 0 bytes gets the smallest block.
- A misplaced carriage return in a comment is reported ahead of its line's other mistakes.
- A failed resize leaves its block as it was. If an allocation failed, freeing that id does nothing,
  and resizing it tries to allocate again, as in C.
- Next fit resumes at the start of the hole that holds the place where its last successful search
  ended, or else at the next hole above it.
- Of moments that tie for worst, the earliest is shown. Moments on the same line share a map, and an
  empty region has none. Each map has its own scale.
- A region that never grew while bytes lay in holes has no worst growth. Slivers don't count.
- A region that never held a block has its peak and its most waste before any event, so explaining
  either gives `No such moment.`
- `extra space` is only given for, and only measured from, a policy that served every request.
- A resize that grows into the hole after its block `stayed in place`. One that moves to a hole
  `took a hole`, even if the region shrinks as a result.
- A line's number, such as a pin's `oldest line`, is printed without commas.
