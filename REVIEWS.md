# Reviews

## 2027-01-09, at a53c924: no bug found

### What I tried
- 6,370 random shows of 4 to 22 players, with pins, `via` and lower and higher `limit` lines, with and
  without `--bend`, against a new model in exact arithmetic. It checked the moves, strides, notes, near
  collisions and exit code, that the matching is the shortest, and that no allowed exchange is left. The
  shows ran from coarse grids full of ties to the largest coordinates. All agreed.
- About 40 spellings and placings of `limit`: the ends of its range, a stride of exactly the limit and a
  thousandth over, twice in a picture, and as the name of a section, a player or a picture.
- A chart cut at every byte, given twice, replaced during a run, reached through a link or a pipe, and in
  UTF-16. The program's output as its input, a full or closed output, and a missing march.foreign.
- About 45 marches of 500 players, a few of 1,000 to 4,000, and a show of 150 marches for 300.

### For the owner to decide
README.md or NOTES.md allows each of these, so none is counted as a bug. The likeliest to hurt are first.
In the charts below, `/` is a line break, and each begins with `clearance 0.75`.

1. **A `limit` that's higher than a section's can lengthen that section's strides, with no warning.** This
   is the open question in NOTES.md. With `section flute 0.9 / section tuba 0.65 / start A / tuba 0 2 Ann /
   flute 2 0 Bob / march 8 to B / limit 0.8 / tuba 4 2 / flute 2 4`, `--bend` takes the tuba's stride from
   0.500 to 0.657. Nothing is marked, the sheet doesn't show the 0.65, and the exit code is 0. The ticket
   asks for that, but its reason for `limit` is to shorten strides.
2. **Exchanges don't go by such a `limit`, though the ticket says that they do.** They keep SPEC.md's rule
   instead. With `section flute 0.5 / section tuba 0.65 / start A / flute 1 2 Ann / flute 4 3 Bob /
   tuba 4 2 Cy / march 8 to B / flute 3 0 / flute 0 4 / tuba 0 2 / limit 0.6`, Bob and Cy pass 0.707 apart,
   and the exit code is 1. An exchange would clear that with a stride of 0.516. The sheet says
   `(limit 0.600)`, and doesn't show why it wasn't made.
3. **A `limit` can be lost in a comment or a title.** Only LF and CR end a line. The soft line breaks of
   some word processors (U+2028 or a vertical tab) are spaces. So with `section flute 0.9 / start A /
   flute 0 0 Ann / march 8 to B / # fast<U+2028>limit 0.5 / flute 6 0`, a stride of 0.750 isn't marked, and
   the exit code is 0. `march 8 to B limit 0.5` does the same, and prints `limit 0.5` in the title.
4. **A big tangled march is slow, and prints nothing meanwhile.** I turned a block a quarter turn about its
   middle, with players 1.25 apart, three sections in bands of rows, and limits of 0.9. For 500 players
   (31 to a row, 48 counts) it took 17 seconds, where README.md says 12. For 1,000 (44 to a row, 64 counts)
   it took about 4 minutes.
5. **`--bend` misses more under a tight `limit`.** Add `limit 0.65` to examples/crossing.chart, and it bends
   nobody, so Ann and Bob meet head on, with exit code 1. Pinning Ann with `via 1.6 1 Ann` clears them
   within that limit.

I also saw the limits that the owner has already settled: a near collision that only a trade among three
would clear, a repair that nearly doubles the longest stride, and a later pin that puts a player over their
limit needlessly. Each was as NOTES.md says, and showed on the sheet.

## 2027-01-09, at 5f0d14c: no bug found in a second look

### What I tried
- 400 shows of three marches for 24 to 90 players, in drawn formations such as blocks, rings and wedges,
  against a new exact model. It checked the strides, near collisions, old rule and shortest matching, and
  that no exchange is left that would save a near collision or shorten a stride. I then gave each `--bend`
  sheet back as pins and `via` lines, and got the same figures. All agreed.
- 350 marches of 300 to 500 players, timed in the release build with and without `--bend`. They included
  holds, soloists, stray spots and ranks that are tighter than the clearance. The slowest took 11 seconds.
- 5,000 small charts, each moved to the edge of the range, mirrored, put in inches, and with two spots'
  lines swapped. The first two changed no longest stride or exit code. For the others, see 5 below.
- About 50 odd numbers and names, and about 30 command lines and ways to start the program, such as
  through a link or with no environment. Also 60 runs at once, slow pipes, a run that's paused or
  interrupted, and killing the C module's process, which gives 101 and no moves.

### For the owner to decide
These are new, and none is counted as a bug. The likeliest to hurt are first. Each chart begins with
`clearance 0.75 / section flute 0.9 / section tuba 0.65 / start A`.

1. **A `limit` just above a `march` line goes to the march before, with no warning.** That's the ticket's
   rule, but it's an easy slip. With `flute 0 0 Ann / march 8 to B / flute 2 0 / limit 0.5 / march 8 to C /
   flute 8 0`, the stride of 0.750 to C isn't marked, and the exit code is 0.
2. **An exchange can "save" a near collision by making one last the whole march.** A pair count once,
   however long they're close. With `flute 0 0 Ann / flute 0.7 0 Bob / flute 0 3 Cy / march 8 to B /
   flute 1 1 / flute 1.7 1 / flute -1 -2`, each picture has two spots 0.7 apart. An exchange gives both
   pairs of spots to Ann and Bob, so 2 near collisions become 1, and the longest stride goes from 0.280 to
   0.638. They're now too close for all 8 counts, but the sheet only says `0.700 apart at count 0`.
3. **Two who stand slightly too close aren't bent around each other,** since they'd still count as one near
   collision. With `flute 0 0 Ann / tuba 0.7 0 Bob / march 12 to B / flute 4 0 / tuba 0.7 0`, `--bend` lets
   Ann walk through Bob, which is listed. Pinning her with `via 0 1.5 Ann` keeps them 0.700 apart, within
   her limit. With Bob at 0.75, `--bend` does steer her around him.
4. **A minus sign that's pasted as a soft hyphen (U+00AD) is dropped.** NOTES.md says that invisible
   characters are, but some editors and terminals show this one as a hyphen. With `flute 2 0 Ann /
   tuba 0 0 Bob / march 8 to B / flute <U+00AD>2 0 / tuba 0 0`, Ann stays at (2, 0), and the exit code is 0.
   With `-2` she hits Bob. U+2212 and an en dash are refused.
5. **The order of the spots, or the unit, can decide whether a near collision is left.** They break ties
   between matchings, and only some of those are one exchange from clear. With `flute 0 3 Ann /
   flute 3 2 Bob / flute 2 2 Cy / tuba 1 1 Dee / march 8 to B / flute 4 3 / flute 4 1 / flute 3 1 /
   tuba 1 4`, Ann and Dee pass 0.171 apart, which is listed. Swap the lines `flute 4 1` and `flute 3 1`, and
   nobody is too close. Of the 5,000 charts, a swap changed the exit code of 2, and inches that of 9.
6. **Case does matter for Turkish dotted and dotless i,** though NOTES.md makes no exception. A player named
   `Işık` can't be pinned as `IŞIK`. That's Unicode's default rule, and the line is refused with exit code 2.
