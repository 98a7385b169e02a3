# Notes

## Open questions
- Should `start Opener limit 0.5` be refused, as a `march` line with such a title is? For now it's a plain
  title. It sets no limit, though the first march's heading then reads `Opener limit 0.5 -> Second`.

## Rules that must always hold
A player's limit on a march is the lower of its `limit` line's, if it has one, and their instrument's,
which is on their `section` line.

1. Every spot receives exactly one player, from the right section.
2. A pinned player keeps their spot.
3. Before any repairs, each section's longest stride is as short as it can be, with or without its
   pinned players.
4. Any pair who pass closer than the allowed distance, on straight paths or bent ones, is reported.
5. An exchange never pushes anyone past their instrument's stride limit, or past their march's `limit`.
6. Repairs never leave more near collisions than they found.
7. Each march begins where the repaired plan before it left the players.
8. The exit code for a planned show is 0 only if nobody passes too close or is over their limit. With
   `--bend`, that's after the bends.
9. No exchange makes the closest pass of its two players closer, however many near collisions it would
   save. So a march's closest pass is never closer after the repairs than it was as matched.
10. Every exchange either saves a near collision, or shortens a stride and leaves both players clear of
    everyone.
11. A bend that the program finds always saves a near collision, never makes its player's closest pass
    closer, and never puts them past either limit.
12. `--bend` never changes who goes to which spot, or a halfway point that the chart gives.
13. A `limit` line only ever lowers a limit. It does so for its own march, and for no other.
14. A player whose stride is longer than their instrument's limit or their march's is always marked, and
    the exit code is then 1.
15. A near collision's line names a picture exactly when the pair stand too close in it.

## Other rules
- The C module in legacy/ is the band's module. There's no other.
- A `#` only begins a comment at the start of a line. Later on, it's part of a name or a title.
- A pin holds for one picture. To have a player stand still, pin them to the spot that they're on.
- A pin is kept even if it puts the player over their limit or in someone's way.
- A march doesn't look ahead to later pins. The arranger can pin the player earlier too.
- A picture that's out of reach is still printed, with each player who is over their limit marked, and
  the exit code is 1.
- Among matchings with the same longest stride, one with the least total of squared distances is
  chosen, give or take rounding. The same chart always gives the same moves.
- An exchange is between two unpinned players of one section. Both have to end up within their limit,
  even one who was over before.
- An exchange's closest pass is the smallest gap among the near collisions that either of its players is
  in, with each other or with anyone else. A closer pass between two others excuses nothing, and a pass
  at the clearance or beyond doesn't count.
- Those gaps are compared as they're printed, just before the exchange and just after it. An equal gap
  is allowed, and so is a new near collision that's no closer than that smallest gap.
- When an exchange is ruled out, the others are still tried in the same order. Repairs stop only when no
  allowed exchange is left.
- Exchanges are tried one at a time, so a near collision can be left that a trade among three would
  clear.
- As a last resort, a repair may lengthen a section's longest stride as far as its limit allows, even
  past the old rule's figure. The exchange that's made is the one with the shortest new stride.
- Once no exchange saves a near collision, one is also made if it shortens a stride that's longer than
  its section's unpinned players needed before the repairs. Both players have to end up with shorter
  strides than that one, and clear of everyone. It counts toward the printed number of exchanges.
- A halfway point in the chart holds for one march. It's kept even if it puts the player over their limit
  or in someone's way, and even if they end on the spot that they began on.
- Every column of the comparison uses the chart's halfway points, and so do the rules for exchanges. So
  such a player's stride can be their section's longest, which an exchange then doesn't lengthen.
- A `via` may come before its player's pin. So one without a pin is only refused when its picture ends,
  after any other mistake in that picture.
- A `limit` just above a `march` is told where to go before anything else about its line is checked. That
  includes one above the first `march`, and a picture's second `limit`.
- With `--bend`, a march is bent once its exchanges are done, and no exchange is tried after that.
  Players are taken in the chart's order, round after round, until a whole round bends nobody.
- A player, pinned or not, can be bent if they're in a near collision, have no halfway point yet, and
  aren't staying on their spot. A bend is never moved or taken back.
- The points that are tried are up to 8 steps in x and in y from the path's midpoint, rounded down to a
  thousandth (toward the lower number, if it's negative). A step is half the clearance, rounded up to a
  thousandth. A point outside the chart's range of numbers is skipped.
- A point is allowed if it leaves the player within their limit and in fewer near collisions, with their
  closest one no closer, as printed. The one that leaves the fewest is taken. Ties go to the shortest
  true stride, then the smallest x, then the smallest y.
- A pair who come close in both halves of a march are one near collision. Its gap and count are those of
  the truly closer pass, even if both gaps would print alike, or of the first if they're exactly equal.
- Passing at exactly the clearance is allowed, and so is a stride of exactly the limit.
- Standing too close in either picture is a near collision, and that includes sharing a spot. It goes by
  the true distance, and exactly the clearance isn't too close. If a pair do so in both pictures, both are
  named, even if their titles are the same.
- Strides are printed rounded up and gaps rounded down, so trouble never looks like none. A near
  collision's count is when the two are first at their closest, to the nearest tenth. One that's
  within 0.0001 of halfway between two tenths may round either way.
- The old rule takes players in the chart's order, and gives a tie to the earlier spot. It's given the
  same pins and starting places as the new one.
- Case doesn't matter in names or keywords. Two players can't share a name, and a section can't be
  named after a keyword, which includes `via` and `limit`.
- A chart's lines may end with LF, CR LF, CR, U+000B, U+000C, U+0085, U+2028 or U+2029, in any mix. Each
  counts once in line numbers, and CR LF is the only pair that counts as one.
- Any other Unicode space is a space, and invisible characters never tell two names apart. They're dropped,
  apart from the joiners and variation selectors that shape a name's letters, and a soft hyphen in a
  number or its place, which is refused.
- A soft hyphen that stands alone is in a number's place if the next word is read as a number. After a
  line's last number it's dropped, and so is one by a digit in a name or a title.
- A march has from 1 to 100,000 counts. A number that's out of range or too fine is refused, and never
  rounded.
- An impossible value from C, or an exchange past a limit, stops the program with exit code 101, not 4.
