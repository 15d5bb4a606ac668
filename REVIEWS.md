# Reviews
The bug below has since been fixed, and the owner has decided each point that these reviews raise.

## 2027-01-07, a second look (6d2be29)
**One small bug, in speed. No wrong answer found.**

### Bug: `--explain` can take over three times as long with `--jobs 1`
The input is the last trace of slow/explain_time.sh, with smaller blocks and a lower limit:

    awk 'BEGIN { n = 4999997; print "a 0 2000000000\na 1 100\nf 0\na 2 100\nf 1\nf 2"
      for (i = 0; i < n; i++) print "a", i, "4000000000"
      for (i = 0; i < n; i++) print "r", i * 3090169 % n, 32 }' > trace
    time tmp/main trace --limit 3G --jobs 1
    time tmp/main trace --limit 3G --jobs 1 --explain 10000000

- **Right:** at most three times as long, by rule 12 in NOTES.md, which came from the ticket for
  `--explain`. README.md gives 2.4 times for the worst case.
- **Seen:** 2.07 s and 6.56 s, or 3.2 times, as medians of nine alternating runs on four idle cores.
  An earlier five gave 3.04. Two similar traces gave 3.05 to 3.3.
- **How much it matters:** little. The trace is contrived, and the margin is thin: single pairs of
  runs gave 2.6 to 3.4. With the default `--jobs` it's 2.0, and slow/explain_time.sh still passes.

### What was tried
The review below compared answers on traces of up to 50,000 events. This one used a new model, on
samples' bytes, worst moments, maps, explanations, search work and places. All of these agreed:
- 38 random traces of 200,000 to 3 million events, in phases that build up holes and merge them
  away, with and without a limit. Also four with about a million holes or colliding ids.
- Real recordings of Python, Perl and a C compiler, of up to 6.9 million events.
- 4,456 short traces with sizes and limits around 32 MiB, 4 GiB, the reach of 32-bit addresses and
  128 TiB, sizes up to 2^56, and the largest layouts.
- Four traces on one core, and under valgrind, whose processor has no AVX-512.

These behaved well too:
- Running out of memory gives exit code 102 and no report. Memory follows `--jobs`, even with
  `--explain` or past 32 GiB. A million samples take 5 s.
- A trace that's replaced or deleted while it's read is replayed whole. One that's emptied, or whose
  read fails midway, gives exit code 2. One that's still growing acts as a cut-off recording.
- A terminal, nonblocking pipes, closed streams, signals, links and odd file names.

### For the owner to decide
The five points of the review below still stand. Two more could mislead a user:
1. **One late request can turn earlier slivers into holes.** After `a 1 1000`, `a 2 1000`,
   `r 1 500`, `a 3 500`, line 4 shows 496 bytes of slivers and no worst growth. Add `f 3` and
   `a 4 8`, and the same line shows 496 bytes of holes, and is the worst growth. That follows
   README.md, but makes two recordings hard to compare. Should the report show the size below which
   a hole is a sliver?
2. **A region that only grew while no bytes lay in holes has no worst growth.** For `a 1 100`,
   `a 2 100`, `--explain growth` says `No such moment.` The tests expect that, but NOTES.md says
   only that the earliest of tied moments is shown. Should it give this rule?

## 2027-01-07, after `--spare` (76f17f3)
**No bug found.**

### What was tried
- About 19,800 random traces of up to 50,000 events, against a separate model that was written for
  this review. They varied the layout, `--limit` (at a peak, a byte below it and lower),
  `--samples`, `--jobs`, `--explain` and `--spare`, and some went past 32 GiB. The samples' bytes,
  worst moments, maps, explanations, search work, order, places and `extra space` all agreed.
- 15,600 traces with bytes changed, added or dropped, against a separate reader. Each was refused at
  the right line, or gave the same report as its tidied copy.
- Seventeen awkward traces of 3 to 18 million events: over a million equal holes, strided ids,
  buffers that keep growing, and blocks of up to 32 TiB. The slowest took 6.5 s, or 20 s with
  `--jobs 1`, which gave the same report. `--explain waste` took under twice as long as without.
- Odd values for the options, an empty trace, one given twice, the report piped back in, a comment
  of 1.2 GB, a folder, a full disk, and pipes in and out that stall for two minutes.

### For the owner to decide
None of these breaks a stated rule, but each could mislead a user.
1. **`realloc(p, 0)` isn't in README.md's advice on recording.** In glibc it frees, but `r ID 0`
   keeps a block, which only NOTES.md says. The five lines `a 1 1000`, `a 2 100`, `f 1`, `r 2 0`,
   `a 3 2000` give a peak of 3,056, against 2,016 with `f 2`. There's no warning unless the id is
   used again. Should the advice say to write it as `f`?
2. **Many small blocks need much more memory than "the sum of their peaks".** Allocate 3 million
   blocks of 24 bytes, free every other one, and then allocate and free one more 3 million times.
   The peaks add up to 384 MB, and the run took about 1.3 GB. With `--jobs 1`, a peak of 96 MB took
   about 410 MB. Should README.md give the bookkeeping's cost for each live block?
3. **`most waste` can be far below a sample in the same table,** since frees are passed over.
   `a 1 10000`, `a 2 8`, `f 1` shows `most waste` at 40 bytes (0.4%), just above a sample that
   wastes 10,040 (99.9%). That moment gets no map. Should the report say that only requests count?
4. **A recording that's cut off can also free the wrong block.** After `a 1 100` and `a 12 5000`,
   a last line of `f 12` that's cut to `f 1` is accepted in silence. README.md warns of cut numbers,
   and you've already chosen to accept a last line with no newline. Is a warning wanted?
5. **The two open questions in NOTES.md** behave as it says. On examples/two_holes.trace,
   `--limit 400 --spare 1000` leaves the three policies that failed below best fit. If all four
   fail, the ranking still says "Peaks within …", though each peak may be just the limit.
