# Notes

## Open questions about the spec
- **How large is a region?** The spec gives no size. In a region of fixed size, next fit and worst
  fit wander over all of it, so the result would say more about the size than about the policy. So
  a region starts empty, grows only when no hole fits, and gives back the free bytes at its end, as
  a Unix heap does. `--limit` caps it, which is how a request comes to fail.
- **Which counts for more, space or search work?** Space. Search work breaks ties, and the ranking
  also names the policy that searched least.

## Rules that must always hold
1. At every sample, payload and the waste categories add up exactly to the region's size.
2. A policy that failed a request never ranks above one that served them all.
3. Every policy sees the same events in the same order.
4. Each policy takes the hole that its name promises, and is charged for the holes that a plain
   list would have examined to find it.
5. No two live blocks share a byte, and a block keeps its contents until it's freed.
6. A trace with a mistake in it is refused, with the line's number, and is never half replayed.
