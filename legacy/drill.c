#include "drill.h"

#include <math.h>

static dr_point minus(dr_point a, dr_point b) { return (dr_point){a.x - b.x, a.y - b.y}; }
static int64_t dot(dr_point a, dr_point b) { return a.x * b.x + a.y * b.y; }

/* A double can't hold every 64-bit number, so its square root is only a first guess. */
static int64_t floor_sqrt(int64_t n) {
  int64_t root = (int64_t)sqrt((double)n);
  while (root * root > n) root--;
  while ((root + 1) * (root + 1) <= n) root++;
  return root;
}

int64_t dr_squared_distance(dr_point a, dr_point b) { return dot(minus(a, b), minus(a, b)); }

int64_t dr_stride(dr_move move, int64_t counts) {
  int64_t squared = dr_squared_distance(move.from, move.to);
  int64_t distance = floor_sqrt(squared);
  if (distance * distance < squared) distance++;
  return (distance + counts - 1) / counts;
}

/* Two players at their closest. The square of their gap is exactly `squared_gap / scale`. */
typedef struct {
  __int128 squared_gap;
  int64_t elapsed, scale; /* It happens `elapsed / scale` of the way through the move. */
} closest;

/* As `b` sees it, `a` walks a straight line from `start` to `end`, so the closest point is one of
 * those, or else the foot of the perpendicular from `b`. */
static inline closest find_closest(dr_move a, dr_move b) {
  dr_point start = minus(a.from, b.from), end = minus(a.to, b.to), drift = minus(end, start);
  if (dot(start, drift) >= 0) return (closest){dot(start, start), 0, 1};
  if (dot(end, drift) <= 0) return (closest){dot(end, end), 1, 1};

  int64_t cross = start.x * drift.y - start.y * drift.x;
  return (closest){(__int128)cross * cross, -dot(start, drift), dot(drift, drift)};
}

/* Whether an offset along one axis is at least `clearance`, on the same side, from start to end. */
static bool stays_clear(int64_t start, int64_t end, int64_t clearance) {
  return ((start >= clearance) & (end >= clearance)) | ((start <= -clearance) & (end <= -clearance));
}

bool dr_too_close(dr_move a, dr_move b, int64_t clearance) {
  /* Most pairs are far apart throughout, which takes no multiplying to see. */
  if (stays_clear(a.from.x - b.from.x, a.to.x - b.to.x, clearance) |
      stays_clear(a.from.y - b.from.y, a.to.y - b.to.y, clearance)) return false;

  closest c = find_closest(a, b);
  return c.squared_gap < (__int128)(clearance * clearance) * c.scale;
}

dr_approach dr_closest_approach(dr_move a, dr_move b) {
  closest c = find_closest(a, b);
  return (dr_approach){floor_sqrt((int64_t)(c.squared_gap / c.scale)), (double)c.elapsed / c.scale};
}

size_t dr_nearest_free_spot(dr_point player, const dr_point *spots, const bool *taken, size_t count) {
  size_t nearest = count;
  int64_t least = INT64_MAX;
  for (size_t i = 0; i < count; i++) {
    int64_t squared = dr_squared_distance(player, spots[i]);
    if (!taken[i] && squared < least) {
      nearest = i;
      least = squared;
    }
  }
  return nearest;
}
