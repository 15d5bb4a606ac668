# Reviews

## 2027-01-07, after `--spare` (76f17f3)
**No bug found.**

### What was tried
- About 19,800 random traces of up to 50,000 events, against a separate model that was written for
  this review. They varied the layout, `--limit` (at a peak, a byte below it and lower),
  `--samples`, `--jobs`, `--explain` and `--spare`, and some went past 32 GiB. The samples' bytes,
  worst moments, maps, explanations, search work, order, places and `extra space` all agreed.
- 15,600 traces with bytes changed, added or dropped, against a separate reader. Each was refused at
  the right line, or gave the same report as its tidied copy.
- Seventeen awkward traces of 3 to 18 million events: over a million equal holes, strided ids,
  buffers that keep growing, and blocks of up to 32 TiB. The slowest took 6.5 s, or 20 s with
  `--jobs 1`, which gave the same report. `--explain waste` took under twice as long as without.
- Odd values for the options, an empty trace, one given twice, the report piped back in, a comment
  of 1.2 GB, a folder, a full disk, and pipes in and out that stall for two minutes.

### For the owner to decide
None of these breaks a stated rule, but each could mislead a user.
1. **`realloc(p, 0)` isn't in README.md's advice on recording.** In glibc it frees, but `r ID 0`
   keeps a block, which only NOTES.md says. The five lines `a 1 1000`, `a 2 100`, `f 1`, `r 2 0`,
   `a 3 2000` give a peak of 3,056, against 2,016 with `f 2`. There's no warning unless the id is
   used again. Should the advice say to write it as `f`?
2. **Many small blocks need much more memory than "the sum of their peaks".** Allocate 3 million
   blocks of 24 bytes, free every other one, and then allocate and free one more 3 million times.
   The peaks add up to 384 MB, and the run took about 1.3 GB. With `--jobs 1`, a peak of 96 MB took
   about 410 MB. Should README.md give the bookkeeping's cost for each live block?
3. **`most waste` can be far below a sample in the same table,** since frees are passed over.
   `a 1 10000`, `a 2 8`, `f 1` shows `most waste` at 40 bytes (0.4%), just above a sample that
   wastes 10,040 (99.9%). That moment gets no map. Should the report say that only requests count?
4. **A recording that's cut off can also free the wrong block.** After `a 1 100` and `a 12 5000`,
   a last line of `f 12` that's cut to `f 1` is accepted in silence. README.md warns of cut numbers,
   and you've already chosen to accept a last line with no newline. Is a warning wanted?
5. **The two open questions in NOTES.md** behave as it says. On examples/two_holes.trace,
   `--limit 400 --spare 1000` leaves the three policies that failed below best fit. If all four
   fail, the ranking still says "Peaks within …", though each peak may be just the limit.
