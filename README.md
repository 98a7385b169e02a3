# Marching to the Next Picture

`march` reads a marching band's successive formations and says who goes where. Within each
instrument section it makes the longest stride as short as possible, and then it repairs close
passes by having players trade spots, but never in a way that makes their closest pass closer. If that
lengthens a stride, further exchanges shorten it again where they safely can. A path can also be bent
around a near collision, by the chart or by `--bend`. The band's old C module (legacy/) still measures
the strides and near collisions of straight paths, and its nearest-free-spot rule is run for comparison.

## Running it
Building needs a C compiler. Keep the folder out/march.foreign beside the program.

    stet release -o out/march
    out/march examples/wedge.chart

With no file, it reads standard input. That chart is:

```text
# Lengths are in yards. A standard 8-to-5 stride is 0.625.
clearance 0.75
section trumpet 0.9
section tuba 0.65

start Line
trumpet 6 0 Ann
trumpet 4 0 Bob
trumpet 2 0 Cy
trumpet 0 0 Dee
tuba 4 2 Eve
tuba 4 -2 Finn

march 8 to Wedge
trumpet 3 3
trumpet 5 5
trumpet 7 5
trumpet 9 3
tuba 6 3 Eve
tuba 6 1
```

It prints:

```text
Line -> Wedge, 8 counts

Player  Section  From     To      Stride  Notes
Ann     trumpet  (6, 0)   (7, 5)   0.638  exchanged
Bob     trumpet  (4, 0)   (9, 3)   0.729  exchanged
Cy      trumpet  (2, 0)   (5, 5)   0.729
Dee     trumpet  (0, 0)   (3, 3)   0.531
Eve     tuba     (4, 2)   (6, 3)   0.280  pinned
Finn    tuba     (4, -2)  (6, 1)   0.451

                          Nearest free spot  Matched  After 1 exchange
Longest stride                        1.186    0.729             0.729
  trumpet (limit 0.900)               1.186    0.729             0.729
  tuba (limit 0.650)                  0.451    0.451             0.451
Players over their limit                  1        0                 0
Near collisions                           4        1                 0

Nobody passes closer than 0.750.
```

The moves are those of the last column. So are the list of near collisions and the exit code.

If a listed pair stand closer than the clearance at the march's start, its end or both, their line ends
with those pictures' titles:

```text
Still passing closer than 0.750:
  Ann and Bob, 0.700 apart at count 0, standing too close in Opener and Second
  Dee and Eve, 0.749 apart at count 8, standing too close in Second
```

No path can clear such a pair, so move one of the two spots in each picture that's named.

| Exit code | Meaning |
|-|-|
| 0 | Nobody passes too close or is over their limit. |
| 1 | The moves were printed, but someone does or is. |
| 2 | The command line is wrong, march.foreign is missing, or the chart can't be read or has a mistake, whose line is given. |
| 3 | The output couldn't be written. |
| 4 | An internal check failed, and no moves were printed. |
| 101 | The program or the C module crashed, or the module gave an impossible value, such as a negative stride. |

## Charts
| Line | Meaning |
|-|-|
| `clearance DISTANCE` | No two players should pass closer than this. |
| `section NAME LIMIT` | A section, with a one-word name, and its instrument's longest stride. It comes before any use of the name. |
| `start TITLE` | Begins the first picture. Each line of it is a player: `SECTION X Y NAME`. |
| `march COUNTS to TITLE` | Begins the next picture. Each line of it is a spot: `SECTION X Y`. Add a player's name to pin them to it. |
| `via X Y NAME` | Anywhere in a picture after the first, gives that player's halfway point on the march to it. They have to be pinned in that picture. |
| `limit LENGTH` | Once in a picture after the first, lowers every player's stride limit to this for the march to it. It can go anywhere in the picture but just above the next `march`. |

There can be any number of marches. Each picture needs as many spots for a section as the section has
players. Use one unit for every length, up to 100,000 and with at most three decimal places. Blank
lines, and lines that begin with `#`, are skipped. A word processor's soft line break or page break ends
a line like any other.

Some editors show a soft hyphen (U+00AD) as a minus sign. So a line is refused if it has one in a number,
at either end of one, or alone in a number's place. Anywhere else, such as in a name, it's dropped.

A pin or a halfway point holds for one march. A pin is kept even if it puts the player over their limit or
in someone's way. To have a player stand still, pin them to the spot that they're on.

Unless their path is bent, a player marches in a straight line at a steady pace, one stride to a count,
so a stride is the distance divided by the counts. For 500 players, most marches take a second or two to
plan. One in which whole sections cross each other can take 12 seconds, or up to a few minutes for 1,000
players. `--bend` adds up to two seconds or so for 500 players.

### A limit for one march
For a fast passage, or one that's marched backward, add a `limit` to its picture:

```text
march 8 to Third
limit 0.5
flute 10 0
tuba 8 4
```

On that march, a player's limit is the lower of this and their instrument's, for exchanges, `--bend`, the
figures and notes on the sheet, and the exit code. So with flutes at 0.9, tubas at 0.65 and `limit 0.8`,
the flutes are held to 0.8 and the tubas still to 0.65. The next march goes back to the `section` lines'
limits, unless it has its own.

A `limit` is refused if its next line, skipping blank lines and comments, is a `march`, since it could mean
either march. Put it just under its own `march` line. A `march` line is refused too if its title ends with
the word `limit` and a valid length, as in `march 8 to Second limit 0.5`. Titles such as `The Limit` and
`Limit 55 Ahead` are fine. A `start` line's title can be anything, so `start Opener limit 0.5` is a plain
title, and sets no limit.

## Bent paths
A bent path goes straight to its halfway point, arrives after exactly half the counts, and goes straight
on to the spot. Its stride is the longer leg over half the counts, and the limit applies to that.

In examples/crossing.chart, Ann and Bob would meet at (2, 2), and no exchange can help:

```text
clearance 0.75
section flute 0.9
section tuba 0.65
start Opener
flute 0 2 Ann
tuba 2 0 Bob
march 8 to Second
flute 4 2
tuba 2 4
```

### Giving a halfway point
Pin the player, and add a `via` line to the same picture:

```text
march 8 to Second
flute 4 2 Ann
via 1.5 0.5 Ann
tuba 2 4
```

Ann's notes then say `pinned, via (1.5, 0.5)`, and every column of the comparison uses that path. Like a
pin, it's kept even if it puts her over her limit or in someone's way.

### Having them found
    out/march --bend examples/crossing.chart

```text
Opener -> Second, 8 counts

Player  Section  From    To      Stride  Notes
Ann     flute    (0, 2)  (4, 2)   0.657  bent via (1.625, 0.875)
Bob     tuba     (2, 0)  (2, 4)   0.500

                          Nearest free spot  Matched  After 0 exchanges  After 1 bend
Longest stride                        0.500    0.500              0.500         0.657
  flute (limit 0.900)                 0.500    0.500              0.500         0.657
  tuba (limit 0.650)                  0.500    0.500              0.500         0.500
Players over their limit                  0        0                  0             0
Near collisions                           1        1                  1             0

Nobody passes closer than 0.750.
```

Once a march's exchanges are done, `--bend` tries a grid of points around the middle of the path of each
player who is still in a near collision. It takes the one that leaves them in the fewest, with the
shortest stride, so long as they're within their limit and their closest pass is no closer. It doesn't
bend a player who stays on their spot or already has a halfway point. NOTES.md has the exact rules.

## Limits
- Exchanges are tried one at a time, so a near collision can be left that a trade among three players
  would clear. It's still listed.
- The search for bends can miss a way through. It only tries points on a grid, up to about four
  clearances from a path's middle in x and in y, and it bends one player at a time, once. A near collision
  that's left is still listed, and a `via` of your own may clear it.
- A bend can't clear a pair who stand too close in a picture, and neither can a `via`. They're one near
  collision on any path, so `--bend` doesn't try to widen their gap, even if one walks through the other.
- A march doesn't look ahead to later pins. A player may be sent one way when the other was as near,
  and then go over their limit to reach a pin in the next picture. To avoid that, pin them in the
  earlier picture too.

## What's proved
The proofs begin with the chart as it was read, and end with the figures that are handed to
src/report.stet to be laid out. So reading each line into the right picture, and printing each figure in
the right place, are only tested. The proofs' terms, such as a distance or a stride, are defined apart
from the code that works them out.

Nothing is proved about the C code or the searches for a matching and for exchanges. Their answers are
checked on every run, in exact arithmetic. If a check fails, no moves are printed, and it's proved that
the exit code is 4. The exceptions are an exchange past a limit and an impossible value from C, which stop
the program with 101.

It's also proved that a chart that's accepted goes on to be planned, and that one that's refused
prints no moves and gives exit code 2.

Below, a player's *limit* is the lower of their instrument's and the march's `limit`, if it has one.

Checked on every run, with a proof that the check is enough:
- Every spot receives exactly one player from its section, and a pinned spot receives its pinned
  player. That goes for every plan in the comparison.
- In the `Matched` column, each section's longest stride is as short as it can be. That's still so if
  the pinned players are left out, so a long pinned move hides nothing. Exchanges and bends come after
  that, and may lengthen it.
- Both players in an exchange end up within their limit.
- Nobody is over their limit if the spots could be filled without that, from where the march before left
  the players. The same goes for any one section's unpinned players.
- No exchange makes the closest near collision of its two players closer, with gaps compared as
  they're printed. So a march's closest near collision is never closer after the exchanges than before.
- Every exchange either saves a near collision, or shortens the longer of its two strides and leaves
  both players clear of everyone. It may shorten that stride by too little to show on the sheet.
- No exchange adds to the number of near collisions, and if any exchanges are made, fewer are left. The
  C module can't keep the exchanges going forever by its answers.
- A pair is on the list of near collisions exactly when they're closer than the clearance at some
  moment, even between two counts, on straight paths or bent ones. No pair is listed twice.
- Each player's stride is the true one, rounded up. Each near collision's gap is the true one, rounded
  down, and its count is when the two are first at their closest, to the nearest tenth. A count that's
  within 0.0001 of halfway between two tenths may go either way.

Proved of a show that has passed those checks:
- There's one march for each picture after the first, in order. It uses that picture's spots, pins,
  halfway points, counts and `limit`, and begins where the march before it left the players.
- The players who are counted as over their limit are exactly those whose stride is longer than their
  instrument's limit or the march's. The `OVER THE LIMIT` note beside them is only tested.
- A player who is past either limit is on the path that they were matched to, so no exchange or found
  bend put them there.
- Every bend that's found saves a near collision, leaves its player within their limit, and makes their
  closest near collision no closer, with gaps compared as they're printed. So the march's closest one
  gets no closer either, and nobody is newly over their limit.
- Bends only give halfway points to players who had none and aren't staying on their spot. They never
  change who goes to which spot, or a halfway point that the chart gives.
- The pictures that are picked for a near collision's line are exactly those in which the pair stand too
  close, on their final moves. Printing those titles on the line is only tested.
- Two players who stand too close in either picture are a near collision, however their paths are bent.
- Unless the output couldn't be written, the exit code is 0 if nobody in any march passes too close or
  is over their limit, after any bends, and otherwise 1.

## What's only tested
- That the checks pass, so that a valid chart gets its moves and not exit code 4, and that the program
  doesn't crash or hang. The matching is compared with trying every plan for small bands.
- That the matching has the least total of squared distances among its ties.
- That no single allowed exchange that would save a near collision is left, and that the gentlest is
  made first.
- That no single exchange is left that would shorten a section's longest stride and leave its two
  players clear of everyone.
- That `--bend` turns the search on, that it finds a bend wherever its grid has an allowed one, and that
  it takes the players and the points in the right order. It's compared with ranking every point.
- That the old rule's plan really gives each player the nearest free spot.
- Reading the chart and finding its mistakes, and exit code 2 for any other reason.
- Laying out the sheets. That includes giving each march its sheet and each near collision its line,
  the notes beside each player, the limits that are shown, the number of exchanges and bends, and picking
  the longest strides for the comparison.

Two scripts in test/ run the built program with arithmetic of their own. One checks every printed
figure of 1,200 small shows, and the other checks the moves and near collisions for 400 players. Both
include halfway points, `limit` lines and `--bend`.
