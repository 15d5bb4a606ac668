# Notes

## Open questions about the spec
- **How large is a region?** The spec gives no size. In a region of fixed size, next fit and worst
  fit wander over all of it, so the result would say more about the size than about the policy. So
  a region starts empty, grows only when no hole fits, and gives back the free bytes at its end, as
  a Unix heap does. `--limit` caps it, which is how a request comes to fail.
- **Which counts for more, space or search work?** Space. Search work breaks ties, and the ranking
  also names the policy that searched least.
- **How much of a block has to be real?** A trace carries no data, so a replay takes a block's
  contents to be its first 4 KiB, and a move copies only those. Copying the rest would change no
  report, and would take minutes on a trace that resizes large buffers.
- **Must a heap that's over a quarter of the machine's memory replay?** The regions are real, and
  all four are held at once, so 2,000 live blocks of 1 MB take 7 GB. Replaying the policies in turn
  would need about a quarter of that, but would use only one core.
- **Is a last line with no newline a mistake?** It's accepted, as in a trace that's typed by hand.
  So if a recorder dies in the middle of `a 1 4096`, what's left may be read as `a 1 40`.

## Rules that must always hold
1. At every sample, payload and the waste categories add up exactly to the region's size.
2. A policy that failed a request never ranks above one that served them all.
3. Every policy sees the same events in the same order.
4. Each policy takes the hole that its name promises, and is charged for the holes that a plain
   list would have examined to find it.
5. No two live blocks share a byte, and a block keeps its contents, as defined above, until
   it's freed.
6. A trace with a mistake in it is refused, with the line's number, and is never half replayed.

## Other rules
- A failed resize leaves its block as it was. If an allocation failed, freeing that id does nothing,
  and resizing it tries to allocate again, as in C.
- A size of 0 gets the smallest block. A resize to 0 doesn't free.
- A size over 2^56 is a mistake in the trace. With no `--limit`, a region stops at 128 TiB, which is
  a process's whole address space. K, M, G and T in `--limit` are powers of 1,024.
- Next fit resumes at the start of the hole that holds the place where its last successful search
  ended, or else at the next hole above it.
- Of moments that tie for worst, the earliest is shown. Moments on the same line share a map, and an
  empty region has none. Each map has its own scale.
- Policies that tie on failures, peak and search work share a place. An empty trace is a four-way
  tie.
- "Extra space" compares a peak with the winner's, and isn't given for a policy that failed.
