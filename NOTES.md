# Notes

## Open questions
- **Where is the old C module?** The spec describes it, but it wasn't supplied. legacy/drill.c is a
  stand-in written from that description. To use the real one, change the calls in src/drill.c. It
  has to decide exactly who passes too close, or its answers will be refused.
- **May a repair lengthen the longest stride?** The spec wants that stride as short as possible, but
  bounds an exchange only by the instrument's limit. Here it may, up to that limit, once the
  exchanges that don't lengthen it can do no more. The comparison shows both figures.
- **What if a picture can't be reached within a stride limit?** The moves are still printed, with
  each player who is over the limit marked, and the exit code is 1.

## Rules that must always hold
1. Every spot receives exactly one player, from the right section.
2. A pinned player keeps their spot.
3. Before any repairs, each section's longest stride is as short as it can be.
4. Any pair who pass closer than the allowed distance is reported.
5. An exchange never pushes anyone past their instrument's stride limit.
6. Repairs never leave more near collisions than they found.
