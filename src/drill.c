// The C side of drill.stet. It applies the old module's measurements to whole lists, and adds those
// for bent moves and the search for a helpful exchange, which that module doesn't have.
// files: legacy
// cc: -Ilegacy legacy/drill.c -lm
#include <math.h>
#include "drill.h"
#include "stet.h"

static dr_point to_dr_point(Point point) { return (dr_point){point.x, point.y}; }
static dr_move to_dr_move(Move move) { return (dr_move){to_dr_point(move.from), to_dr_point(move.to)}; }

static int64_t smaller(int64_t a, int64_t b) { return a < b ? a : b; }
static int64_t larger(int64_t a, int64_t b) { return a > b ? a : b; }

// A double can't hold every 64-bit number, so its square root is only a first guess.
static int64_t floor_sqrt(int64_t n) {
  int64_t root = (int64_t)sqrt((double)n);
  while (root * root > n) root--;
  while ((root + 1) * (root + 1) <= n) root++;
  return root;
}

static int64_t stride(Move move, int64_t counts) {
  dr_move straight = to_dr_move(move);
  if (!move.via.is_some) return dr_stride(straight, counts);

  // Half the counts needn't be a whole number, so this is twice the longer leg over all of them.
  dr_point via = to_dr_point(move.via.value);
  int64_t squared = 4 * larger(dr_squared_distance(straight.from, via), dr_squared_distance(via, straight.to));
  return squared == 0 ? 0 : floor_sqrt(squared - 1) / counts + 1;
}

static IntList drill_strides(MoveList moves, int64_t counts) {
  IntList strides = {0};
  for (size_t i = 0; i < moves.size; i++) {
    stet_push(&strides, stride(moves.data[i], counts));
  }
  return strides;
}

static IntList drill_squared_distances(PointList starts, PointList spots) {
  IntList table = {0};
  for (size_t row = 0; row < starts.size; row++) {
    dr_point start = to_dr_point(starts.data[row]);
    for (size_t column = 0; column < spots.size; column++) {
      stet_push(&table, dr_squared_distance(start, to_dr_point(spots.data[column])));
    }
  }
  return table;
}

// A march with a bend is measured in two halves, in which nobody turns. A straight move's halfway point
// can fall between two thousandths, so lengths are doubled. The old module isn't made for numbers that
// large, and it rounds a gap, which would hide in which half two players are closer.
static dr_point doubled(Point point) { return (dr_point){2 * point.x, 2 * point.y}; }

static dr_point doubled_halfway(const Move *move) {
  if (move->via.is_some) return doubled(move->via.value);
  return (dr_point){move->from.x + move->to.x, move->from.y + move->to.y};
}

static dr_point minus(dr_point a, dr_point b) { return (dr_point){a.x - b.x, a.y - b.y}; }
static int64_t dot(dr_point a, dr_point b) { return a.x * b.x + a.y * b.y; }

// Two players are first at their closest `elapsed / whole` of the way through a half. The square of their
// doubled gap is then `squared_gap / whole`.
typedef struct {
  __int128 squared_gap;
  int64_t elapsed, whole;
} Approach;

// Half 0 is the first, and half 1 the second.
static Approach closest_in_half(const Move *a, const Move *b, int half) {
  dr_point halfway = minus(doubled_halfway(a), doubled_halfway(b));
  dr_point start = half ? halfway : minus(doubled(a->from), doubled(b->from));
  dr_point end = half ? minus(doubled(a->to), doubled(b->to)) : halfway;
  dr_point drift = minus(end, start);
  if (dot(start, drift) >= 0) return (Approach){dot(start, start), 0, 1};
  if (dot(end, drift) <= 0) return (Approach){dot(end, end), 1, 1};

  int64_t cross = start.x * drift.y - start.y * drift.x;
  return (Approach){(__int128)cross * cross, -dot(start, drift), dot(drift, drift)};
}

static bool is_within(Approach approach, int64_t clearance) {
  return approach.squared_gap < (__int128)(4 * clearance * clearance) * approach.whole;
}

// Multiplying the two fractions out could overflow, so their whole parts are compared first.
static bool is_closer(Approach a, Approach b) {
  __int128 difference = a.squared_gap / a.whole - b.squared_gap / b.whole;
  if (difference != 0) return difference < 0;
  return a.squared_gap % a.whole * b.whole < b.squared_gap % b.whole * a.whole;
}

static bool are_straight(const Move *a, const Move *b) { return !a->via.is_some && !b->via.is_some; }

static inline bool too_close(const Move *a, const Move *b, int64_t clearance) {
  if (are_straight(a, b)) return dr_too_close(to_dr_move(*a), to_dr_move(*b), clearance);
  return is_within(closest_in_half(a, b, 0), clearance) || is_within(closest_in_half(a, b, 1), clearance);
}

static dr_approach closest_approach(const Move *a, const Move *b) {
  if (are_straight(a, b)) return dr_closest_approach(to_dr_move(*a), to_dr_move(*b));

  int half = is_closer(closest_in_half(a, b, 1), closest_in_half(a, b, 0));
  Approach closest = closest_in_half(a, b, half);
  int64_t gap = floor_sqrt((int64_t)(closest.squared_gap / closest.whole)) / 2;
  return (dr_approach){gap, (half + (double)closest.elapsed / closest.whole) / 2};
}

static NearCollisionList drill_near_collisions(MoveList moves, int64_t clearance, int64_t counts) {
  NearCollisionList collisions = {0};
  for (size_t first = 0; first < moves.size; first++) {
    for (size_t second = first + 1; second < moves.size; second++) {
      const Move *a = &moves.data[first], *b = &moves.data[second];
      if (!too_close(a, b, clearance)) continue;

      dr_approach closest = closest_approach(a, b);
      stet_push(&collisions, (NearCollision){first, second, closest.gap, llround(closest.when * counts * 10)});
    }
  }
  return collisions;
}

// Some near collisions: how many, and their smallest gap, which is the clearance if there are none.
typedef struct { int64_t count, gap; } Tally;

static void add_near_collision(Tally *tally, int64_t gap) {
  tally->count++;
  tally->gap = smaller(tally->gap, gap);
}

// Whether two players would be in fewer near collisions if they traded spots, with none closer than the
// closest that either is in now. `tallies` has those that each player is in now.
static bool exchange_helps(MoveList moves, const Tally *tallies, Exchange exchange, int64_t clearance) {
  size_t first = exchange.first, second = exchange.second;
  const Move *old_a = &moves.data[first], *old_b = &moves.data[second];
  int64_t before = tallies[first].count + tallies[second].count - too_close(old_a, old_b, clearance);
  int64_t gap = smaller(tallies[first].gap, tallies[second].gap);

  Move a = {old_a->from, old_b->to, old_a->via}, b = {old_b->from, old_a->to, old_b->via};
  if (too_close(&a, &b, gap)) return false;

  int64_t after = too_close(&a, &b, clearance);
  for (size_t other = 0; other < moves.size && after < before; other++) {
    if (other == first || other == second) continue;
    const Move *move = &moves.data[other];
    int64_t close = too_close(&a, move, clearance) + too_close(&b, move, clearance);
    if (close && (too_close(&a, move, gap) || too_close(&b, move, gap))) return false;
    after += close;
  }
  return after < before;
}

static IntOrNone drill_first_helpful_exchange(MoveList moves, ExchangeList exchanges, int64_t clearance) {
  Tally *tallies = stet_allocate(moves.size * sizeof *tallies);
  for (size_t i = 0; i < moves.size; i++) tallies[i] = (Tally){0, clearance};
  for (size_t first = 0; first < moves.size; first++) {
    for (size_t second = first + 1; second < moves.size; second++) {
      const Move *a = &moves.data[first], *b = &moves.data[second];
      if (!too_close(a, b, clearance)) continue;

      int64_t gap = closest_approach(a, b).gap;
      add_near_collision(&tallies[first], gap);
      add_near_collision(&tallies[second], gap);
    }
  }

  for (size_t i = 0; i < exchanges.size; i++) {
    if (exchange_helps(moves, tallies, exchanges.data[i], clearance)) return (IntOrNone){.is_some = true, .value = i};
  }
  return (IntOrNone){0};
}

static IntList drill_nearest_free_spots(PointList starts, PointList spots) {
  dr_point *points = stet_allocate(spots.size * sizeof *points);
  bool *taken = stet_allocate(spots.size * sizeof *taken);
  for (size_t i = 0; i < spots.size; i++) points[i] = to_dr_point(spots.data[i]);

  // The operation requires a spot for each player, so one is always free.
  IntList chosen = {0};
  for (size_t i = 0; i < starts.size; i++) {
    size_t spot = dr_nearest_free_spot(to_dr_point(starts.data[i]), points, taken, spots.size);
    taken[spot] = true;
    stet_push(&chosen, spot);
  }
  return chosen;
}
