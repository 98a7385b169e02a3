# Reviews

## 2027-01-09, at a53c924: no bug found

### What I tried
- 6,370 random shows of 4 to 22 players, with pins, `via` and lower and higher `limit` lines, with and
  without `--bend`, against a new model in exact arithmetic. It checked the moves, strides, notes, near
  collisions and exit code, that the matching is the shortest, and that no allowed exchange is left. The
  shows ran from coarse grids full of ties to the largest coordinates. All agreed.
- About 40 spellings and placings of `limit`: the ends of its range, a stride of exactly the limit and a
  thousandth over, twice in a picture, and as the name of a section, a player or a picture.
- A chart cut at every byte, given twice, replaced during a run, reached through a link or a pipe, and in
  UTF-16. The program's output as its input, a full or closed output, and a missing march.foreign.
- About 45 marches of 500 players, a few of 1,000 to 4,000, and a show of 150 marches for 300.

### For the owner to decide
README.md or NOTES.md allows each of these, so none is counted as a bug. The likeliest to hurt are first.
In the charts below, `/` is a line break, and each begins with `clearance 0.75`.

1. **A `limit` that's higher than a section's can lengthen that section's strides, with no warning.** This
   is the open question in NOTES.md. With `section flute 0.9 / section tuba 0.65 / start A / tuba 0 2 Ann /
   flute 2 0 Bob / march 8 to B / limit 0.8 / tuba 4 2 / flute 2 4`, `--bend` takes the tuba's stride from
   0.500 to 0.657. Nothing is marked, the sheet doesn't show the 0.65, and the exit code is 0. The ticket
   asks for that, but its reason for `limit` is to shorten strides.
2. **Exchanges don't go by such a `limit`, though the ticket says that they do.** They keep SPEC.md's rule
   instead. With `section flute 0.5 / section tuba 0.65 / start A / flute 1 2 Ann / flute 4 3 Bob /
   tuba 4 2 Cy / march 8 to B / flute 3 0 / flute 0 4 / tuba 0 2 / limit 0.6`, Bob and Cy pass 0.707 apart,
   and the exit code is 1. An exchange would clear that with a stride of 0.516. The sheet says
   `(limit 0.600)`, and doesn't show why it wasn't made.
3. **A `limit` can be lost in a comment or a title.** Only LF and CR end a line. The soft line breaks of
   some word processors (U+2028 or a vertical tab) are spaces. So with `section flute 0.9 / start A /
   flute 0 0 Ann / march 8 to B / # fast<U+2028>limit 0.5 / flute 6 0`, a stride of 0.750 isn't marked, and
   the exit code is 0. `march 8 to B limit 0.5` does the same, and prints `limit 0.5` in the title.
4. **A big tangled march is slow, and prints nothing meanwhile.** I turned a block a quarter turn about its
   middle, with players 1.25 apart, three sections in bands of rows, and limits of 0.9. For 500 players
   (31 to a row, 48 counts) it took 17 seconds, where README.md says 12. For 1,000 (44 to a row, 64 counts)
   it took about 4 minutes.
5. **`--bend` misses more under a tight `limit`.** Add `limit 0.65` to examples/crossing.chart, and it bends
   nobody, so Ann and Bob meet head on, with exit code 1. Pinning Ann with `via 1.6 1 Ann` clears them
   within that limit.

I also saw the limits that the owner has already settled: a near collision that only a trade among three
would clear, a repair that nearly doubles the longest stride, and a later pin that puts a player over their
limit needlessly. Each was as NOTES.md says, and showed on the sheet.
