# Notes

## Rules that must always hold
1. Every spot receives exactly one player, from the right section, and a pinned player keeps their spot.
2. Before any repairs, each section's longest stride is as short as it can be, with or without its
   pinned players.
3. Any pair who pass closer than the clearance, on straight paths or bent ones, is reported. Their line
   names a picture exactly when they stand too close in it.
4. A player's limit is their instrument's, which a `limit` line can only lower, and only for its own
   march. No exchange or found bend puts anyone past their limit, and anyone who is past it is marked.
5. No repair, whether it's an exchange or a found bend, adds to the number of near collisions. Nor does it
   make the closest one that its players are in closer, however many it would save, so a march's closest
   never gets closer. Every repair saves a near collision, except that an exchange may instead shorten a
   stride and leave both players clear of everyone.
6. `--bend` never changes who goes to which spot, or a halfway point that the chart gives.
7. Each march begins where the march before it left the players.
8. The exit code for a planned show is 0 if nobody passes too close or is over their limit, after any
   bends, and otherwise 1.

## Other rules

### Reading a chart
- A `#` only begins a comment at the start of a line. Later on, it's part of a name or a title.
- Case doesn't matter in names or keywords, except that Turkish dotted and dotless i don't match across
  case. So `Işık` can't be pinned as `IŞIK`.
- Two players can't share a name, and a section can't be named after a keyword.
- A march has from 1 to 100,000 counts. A number that's out of range or too fine is refused, and never
  rounded.
- A `via` may come before its player's pin. So one without a pin is only refused when its picture ends,
  after any other mistake in that picture.
- A `limit` just above a `march` is told where to go before anything else about its words is checked. That
  includes one above the first `march`, and a picture's second `limit`.
- A chart's lines may end with LF, CR LF, CR, U+000B, U+000C, U+0085, U+2028 or U+2029, in any mix. Each
  counts once in line numbers, and CR LF is the only pair that counts as one.
- Any other Unicode space is a space, and invisible characters never tell two names apart. They're dropped,
  apart from the joiners and variation selectors that shape a name's letters.
- A soft hyphen that stands alone is in a number's place if the next word is read as a number. After a
  line's last number it's dropped, and so is one by a digit in a name or a title.

### Matching
- Among matchings with the same longest stride, one with the least total of squared distances is
  chosen, give or take rounding. The same chart always gives the same moves.
- The old rule takes players in the chart's order, and gives a tie to the earlier spot. It's given the
  same pins and starting places as the new one.

### Exchanges
- An exchange is between two unpinned players of one section. Both have to end up within their limit,
  even one who was over before.
- Rule 5 goes by the smallest gap among the near collisions that either player is in, with each other or
  with anyone else. A closer one between two others excuses nothing. Gaps are compared as they're printed,
  just before the exchange and just after it. An equal gap is allowed, and so is a new near collision
  that's no closer than that smallest gap.
- When an exchange is ruled out, the others are still tried in the same order, until no allowed one is left.
- As a last resort, an exchange may lengthen a section's longest stride as far as its limit allows, even
  past the old rule's figure. The one that's made has the shortest new stride.
- Once no exchange saves a near collision, one is also made if it shortens a stride that's longer than
  its section's unpinned players needed before the repairs. Both players have to end up with shorter
  strides than that one, and clear of everyone. It counts toward the printed number of exchanges.

### Halfway points
- A halfway point in the chart is kept even if its player ends on the spot that they began on.
- The rules for exchanges go by the chart's halfway points. So such a player's stride can be their
  section's longest, which an exchange then doesn't lengthen.
- `--bend` takes the players, pinned or not, in the chart's order, round after round, until a whole round
  bends nobody. A bend is never moved or taken back, and no exchange is tried after one.
- The points that are tried are up to 8 steps in x and in y from the path's midpoint, rounded down to a
  thousandth (toward the lower number, if it's negative). A step is half the clearance, rounded up to a
  thousandth. A point outside the chart's range of numbers is skipped.
- Among the allowed points that leave the fewest near collisions, ties go to the shortest true stride, then
  the smallest x, then the smallest y.

### Measuring
- Passing or standing at exactly the clearance is allowed, and so is a stride of exactly the limit. These
  go by the true lengths.
- Sharing a spot is standing too close. If a pair stand too close in both pictures, both are named, even if
  their titles are the same.
- If a pair come close in both halves of a march, their gap and count are those of the half in which
  they're truly closer, even if both gaps would print alike, or of the first if they're exactly equal.
