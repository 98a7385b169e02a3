# Marching to the Next Picture

`march` is for the arranger of a marching band. You draw the band's formations, or *pictures*, one after
another, and it tells you who should go to which spot so that nobody has to sprint. It also warns you of
any stride that's too long for an instrument, and of any *near collision*, where two players pass too close.

## Planning a show
Build the program, which needs a C compiler, and give it a *chart* of your pictures:

    stet release -o out/march
    out/march examples/wedge.chart

Keep the folder out/march.foreign beside the program. If you name no file, it reads standard input.

That chart takes six players from a line to a wedge in eight counts:

```text
# Lengths are in yards. A standard 8-to-5 stride is 0.625.
clearance 0.75
section trumpet 0.9
section tuba 0.65

start Line
trumpet 6 0 Ann
trumpet 4 0 Bob
trumpet 2 0 Cy
trumpet 0 0 Dee
tuba 4 2 Eve
tuba 4 -2 Finn

march 8 to Wedge
trumpet 3 3
trumpet 5 5
trumpet 7 5
trumpet 9 3
tuba 6 3 Eve
tuba 6 1
```

It prints:

```text
Line -> Wedge, 8 counts

Player  Section  From     To      Stride  Notes
Ann     trumpet  (6, 0)   (7, 5)   0.638  exchanged
Bob     trumpet  (4, 0)   (9, 3)   0.729  exchanged
Cy      trumpet  (2, 0)   (5, 5)   0.729
Dee     trumpet  (0, 0)   (3, 3)   0.531
Eve     tuba     (4, 2)   (6, 3)   0.280  pinned
Finn    tuba     (4, -2)  (6, 1)   0.451

                          Nearest free spot  Matched  After 1 exchange
Longest stride                        1.186    0.729             0.729
  trumpet (limit 0.900)               1.186    0.729             0.729
  tuba (limit 0.650)                  0.451    0.451             0.451
Players over their limit                  1        0                 0
Near collisions                           4        1                 0

Nobody passes closer than 0.750.
```

The first table gives each player's move. A player marches in a straight line at a steady pace, one stride
to a count, so a stride is the distance divided by the counts.

The second table compares three plans:
- `Nearest free spot` is the rule of the band's old C module, in legacy/. Each player in turn takes the
  nearest spot that's left, so the last may have a long way to go.
- `Matched` makes each section's longest stride as short as it can be.
- The last column is the matched plan after *exchanges*, in which two players of a section trade spots to
  clear a near collision. An exchange never makes their closest one closer, or takes them past their stride
  limit. If it lengthens a stride, further exchanges shorten it again where they safely can.

The moves, the list of near collisions and the exit code are all those of the last column. A chart with
more pictures gets a sheet like this for each march.

### When trouble is left
A player whose stride is too long is marked `OVER THE LIMIT`, and any near collisions are listed at the end
of the sheet. If a pair stand too close at the march's start, its end or both, their line names those pictures:

```text
Still passing closer than 0.750:
  Ann and Bob, 0.700 apart at count 0, standing too close in Opener and Second
  Dee and Eve, 0.749 apart at count 8, standing too close in Second
```

No path can clear such a pair, so move one of the two spots in each picture that's named. For any other
pair, try [bending a path](#bending-a-path).

| Exit code | Meaning |
|-|-|
| 0 | Nobody passes too close or is over their limit. |
| 1 | The moves were printed, but someone does or is. |
| 2 | The command line is wrong, march.foreign is missing, or the chart can't be read or has a mistake, whose line is given. |
| 3 | The output couldn't be written. |
| 4 | An internal check failed, and no moves were printed. |
| 101 | The program or the C module crashed, or the module gave an impossible value, such as a negative stride. |

## Writing a chart
| Line | Meaning |
|-|-|
| `clearance DISTANCE` | No two players should pass closer than this. |
| `section NAME LIMIT` | This gives a section's one-word name, and its instrument's longest stride. It comes before any use of the name. |
| `start TITLE` | This begins the first picture. Each line of it is a player, written `SECTION X Y NAME`. |
| `march COUNTS to TITLE` | This begins the next picture. Each line of it is a spot, written `SECTION X Y`, or `SECTION X Y NAME` to pin a player to it. |
| `limit LENGTH` | This lowers everyone's stride limit for the march to this picture. |
| `via X Y NAME` | This gives a pinned player's halfway point on the march to this picture. |

There can be any number of marches. Each picture needs as many spots for a section as the section has
players. Use one unit for every length, up to 100,000 and with at most three decimal places. Blank
lines, and lines that begin with `#`, are skipped.

### Pinning a player to a spot
To choose who takes a spot, such as a soloist's, put their name at the end of its line. In the wedge above,
`tuba 6 3 Eve` sends Eve to (6, 3), and her notes say `pinned`. The rest of her section are matched to the
spots that are left.

A pin holds for one picture, and a pinned player is never exchanged. The pin is kept even if it puts them
over their limit or in someone's way. To have a player stand still, pin them to the spot that they're on.

### Lowering the limit for one march
For a fast passage, or one that's marched backward, add a `limit` to its picture:

```text
march 8 to Third
limit 0.5
flute 10 0
tuba 8 4
```

On that march, a player's limit is the lower of this and their instrument's, for exchanges, `--bend`, the
figures and notes on the sheet, and the exit code. So with flutes at 0.9, tubas at 0.65 and `limit 0.8`,
the flutes are held to 0.8 and the tubas still to 0.65. The next march goes back to the `section` lines'
limits, unless it has its own.

A picture after the first can have one `limit`, on any line but just above the next `march`. There it's
refused, even with blank lines or comments between them, since it could mean either march. The safest place
is just under its own `march` line.

A `march` line is refused too if its title ends with the word `limit` and a valid length, as in
`march 8 to Second limit 0.5`. Titles such as `The Limit` and `Limit 55 Ahead` are fine. A `start` line's
title can be anything, so `start Opener limit 0.5` is a plain title, and sets no limit.

## Bending a path
A bent path goes straight to its halfway point, arrives after exactly half the counts, and goes straight
on to the spot. Its stride is the longer leg over half the counts, and the limit applies to that.

In examples/crossing.chart, Ann and Bob would meet at (2, 2), and no exchange can help:

```text
clearance 0.75
section flute 0.9
section tuba 0.65
start Opener
flute 0 2 Ann
tuba 2 0 Bob
march 8 to Second
flute 4 2
tuba 2 4
```

### Giving a halfway point
Pin the player, and add a `via` line anywhere in the same picture:

```text
march 8 to Second
flute 4 2 Ann
via 1.5 0.5 Ann
tuba 2 4
```

Ann's notes then say `pinned, via (1.5, 0.5)`, and every column of the comparison uses that path. Like a
pin, it holds for one march, and it's kept even if it puts her over her limit or in someone's way.

### Having halfway points found
With `--bend`, the program looks for them itself:

    out/march --bend examples/crossing.chart

```text
Opener -> Second, 8 counts

Player  Section  From    To      Stride  Notes
Ann     flute    (0, 2)  (4, 2)   0.657  bent via (1.625, 0.875)
Bob     tuba     (2, 0)  (2, 4)   0.500

                          Nearest free spot  Matched  After 0 exchanges  After 1 bend
Longest stride                        0.500    0.500              0.500         0.657
  flute (limit 0.900)                 0.500    0.500              0.500         0.657
  tuba (limit 0.650)                  0.500    0.500              0.500         0.500
Players over their limit                  0        0                  0             0
Near collisions                           1        1                  1             0

Nobody passes closer than 0.750.
```

Once a march's exchanges are done, `--bend` tries a grid of points around the middle of the path of each
player who is still in a near collision. It takes the one that leaves them in the fewest, with the
shortest stride, so long as they're within their limit and their smallest gap gets no smaller. It doesn't
bend a player who stays on their spot or already has a halfway point. NOTES.md has the exact rules.

## Pasting from a word processor
A soft line break or a page break ends a line like any other.

Some editors show a soft hyphen (U+00AD) as a minus sign. So a line is refused if it has one in a number,
at either end of one, or alone in a number's place. Anywhere else, such as in a name, it's dropped.

## What it can't do
- Exchanges are tried one at a time, so a near collision can be left that a trade among three players
  would clear. It's still listed.
- Several matchings can be equally short. The order of the spots' lines, or the unit, can break that tie,
  and so decide whether a near collision is left. If one is, swapping two spots' lines may clear it.
- A pair count as one near collision however long they're close. So an exchange may leave them close for a
  whole march, and their line only gives the first count at which they're closest.
- The search for bends can miss a way through. It only tries points on a grid, up to about four
  clearances from a path's middle in x and in y, and it bends one player at a time, once. A near collision
  that's left is still listed, and a `via` of your own may clear it.
- `--bend` misses more under a tight `limit`, since fewer of its points are in reach. With `limit 0.65` in
  examples/crossing.chart it bends nobody, though pinning Ann with `via 1.6 1 Ann` clears her and Bob.
- A bend can't clear a pair who stand too close in a picture, and neither can a `via`. They're one near
  collision on any path, so `--bend` doesn't try to widen their gap, even if one walks through the other.
- A march doesn't look ahead to later pins. A player may be sent one way when the other was as near,
  and then go over their limit to reach a pin in the next picture. To avoid that, pin them in the
  earlier picture too.
- A large, tangled march is slow. For 500 players, most marches take a second or two to plan, and `--bend`
  adds up to two seconds or so. One in which whole sections cross each other can take 10 to 20 seconds, or a
  few minutes for 1,000 players.

## What's proved and what's only tested
The proofs begin with the chart as it was read, and end with the figures that are handed to src/report.stet
to be laid out. Their terms, such as a distance or a stride, are defined apart from the code that works
them out.

Nothing is proved about the C code or the searches for a matching and for exchanges. Instead, their answers
are checked on every run, in exact arithmetic, and the program prints no moves if a check fails. Below,
**checked** means that such a check is made, and is proved to be enough. **Proved** means that it's so of
every show that passes those checks. **Only tested** means that it was tried on examples, and no more.

A player's *limit* is the lower of their instrument's and the march's `limit`, if it has one. Gaps are
compared as they're printed.

### Does everyone have the right spot?
- It's **checked** that every spot receives exactly one player from its section, and that a pinned spot
  receives its pinned player. That goes for every plan in the comparison.
- It's **proved** that there's one march for each picture after the first, in order. It uses that picture's
  spots, pins, halfway points, counts and `limit`, and begins where the march before it left the players.
- It's **only tested** that the old rule's plan really gives each player the nearest free spot.

### Are the strides as short as they can be?
- It's **checked** that in the `Matched` column, each section's longest stride is as short as it can be.
  That's still so if the pinned players are left out, so a long pinned move hides nothing. Exchanges and
  bends come after that, and may lengthen it.
- It's **checked** that each player's stride is the true one, rounded up.
- It's **only tested** that the matching has the least total of squared distances among its ties, and that
  no single exchange is left that would shorten a section's longest stride and leave its two players clear
  of everyone.

### Is anyone over their limit?
- It's **checked** that nobody is over their limit if the spots could be filled without that, from where the
  march before left the players. The same goes for any one section's unpinned players.
- It's **checked** that both players in an exchange end up within their limit.
- It's **proved** that a player who is over their limit is on the path that they were matched to, so no
  exchange or found bend put them there.
- It's **proved** that the players who are counted as over are exactly those whose stride is longer than
  their instrument's limit or the march's. The `OVER THE LIMIT` note beside them is **only tested**.

### Is every near collision reported?
- It's **checked** that a pair is on the list exactly when they're closer than the clearance at some moment,
  even between two counts, on straight paths or bent ones. No pair is listed twice.
- It's **checked** that each gap is the true one, rounded down, and that its count is when the two are first
  at their closest, to the nearest tenth. A count within 0.0001 of halfway between two tenths may go either way.
- It's **proved** that the pictures that are picked for a pair's line are exactly those in which they stand
  too close, and that no bend could clear such a pair. Printing those titles is **only tested**.

### Can an exchange make things worse?
- It's **checked** that no exchange makes the closest near collision of its two players closer. So a march's
  closest is never closer after the exchanges than before.
- It's **checked** that every exchange either saves a near collision, or shortens the longer of its two strides
  and leaves both players clear of everyone. It may shorten that stride by too little to show on the sheet.
- It's **checked** that no exchange adds to the number of near collisions, and that if any exchanges are made,
  fewer are left. The C code can't keep the exchanges going forever by its answers.
- It's **only tested** that no single allowed exchange that would save a near collision is left, and that the
  gentlest is made first.

### Can `--bend` make things worse?
- It's **proved** that every bend that's found saves a near collision, leaves its player within their limit,
  and makes their closest near collision no closer. So the march's closest gets no closer either.
- It's **proved** that bends only give halfway points to players who had none and aren't staying on their
  spot. They never change who goes to which spot, or a halfway point that the chart gives.
- It's **only tested** that `--bend` turns the search on, that it finds a bend wherever its grid has an
  allowed one, and that it takes the players and the points in the right order.

### Can you trust the sheet and the exit code?
- It's **proved** that the exit code for a planned show is 0 if nobody in any march passes too close or is over
  their limit, after any bends, and otherwise 1, unless the output couldn't be written.
- It's **proved** that a chart that's accepted goes on to be planned, and that one that's refused prints no
  moves and gives exit code 2. Reading the chart and finding its mistakes are **only tested**, and so is exit
  code 2 for any other reason.
- It's **proved** that a failed check prints no moves and gives exit code 4. The exceptions are an exchange past
  a limit and an impossible value from C, which stop the program with 101.
- It's **only tested** that the checks pass, so that a valid chart gets its moves, and that the program doesn't
  crash or hang.
- Laying out the sheets is **only tested**. That includes giving each march its sheet and each near collision
  its line, the notes beside each player, the limits that are shown, the number of exchanges and bends, and
  picking the longest strides for the comparison.

## Running the tests
`stet prove` checks the proofs, and `stet test --scripts` runs the tests. They compare the matching with trying
every plan for small bands, and the search for bends with ranking every point. The tests in src/command/ run
the whole command, and there's a file of them for each group of rules.

Two scripts in test/ run the built program, and check it with arithmetic of their own. One checks every
printed figure of 1,200 small shows, and the other checks the moves and near collisions for 400 players.
Both include halfway points, `limit` lines and `--bend`.
