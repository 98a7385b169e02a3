/* Drill measurements: strides, near collisions and the nearest-free-spot rule.
 *
 * Lengths are whole numbers, and no coordinate or clearance may be beyond 100,000,000.
 * Nothing here allocates or keeps any state. */
#ifndef DRILL_H
#define DRILL_H

#include <stdbool.h>
#include <stddef.h>
#include <stdint.h>

typedef struct { int64_t x, y; } dr_point;
typedef struct { dr_point from, to; } dr_move;

typedef struct {
  int64_t gap;  /* rounded down */
  double when;  /* from 0, at the start of the move, to 1, at its end */
} dr_approach;

int64_t dr_squared_distance(dr_point a, dr_point b);

/* The length of each of the move's `counts` equal strides, rounded up. */
int64_t dr_stride(dr_move move, int64_t counts);

/* Whether two players are ever closer than `clearance`. Exactly that far apart is allowed. */
bool dr_too_close(dr_move a, dr_move b, int64_t clearance);

/* How close two players come, and the first moment at which they're that close. */
dr_approach dr_closest_approach(dr_move a, dr_move b);

/* The index of the nearest spot that isn't taken, or `count` if they all are. The earlier spot wins
 * a tie. */
size_t dr_nearest_free_spot(dr_point player, const dr_point *spots, const bool *taken, size_t count);

#endif
