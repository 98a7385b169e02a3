// The C side of drill.stet. It applies the old module's measurements to whole lists, and adds those
// for bent moves, which that module doesn't know.
// files: legacy
// cc: -Ilegacy legacy/drill.c -lm
#include <math.h>
#include "drill.h"
#include "stet.h"

static dr_point to_dr_point(Point point) { return (dr_point){point.x, point.y}; }
static dr_move to_dr_move(Move move) { return (dr_move){to_dr_point(move.from), to_dr_point(move.to)}; }

static int64_t smaller(int64_t a, int64_t b) { return a < b ? a : b; }
static int64_t larger(int64_t a, int64_t b) { return a > b ? a : b; }

// A double can't hold every 64-bit number, so its square root is only a first guess.
static int64_t floor_sqrt(int64_t n) {
  int64_t root = (int64_t)sqrt((double)n);
  while (root * root > n) root--;
  while ((root + 1) * (root + 1) <= n) root++;
  return root;
}

static int64_t stride(Move move, int64_t counts) {
  dr_move straight = to_dr_move(move);
  if (!move.via.is_some) return dr_stride(straight, counts);

  // Half the counts needn't be a whole number, so this is twice the longer leg over all of them.
  dr_point via = to_dr_point(move.via.value);
  int64_t squared = 4 * larger(dr_squared_distance(straight.from, via), dr_squared_distance(via, straight.to));
  return squared == 0 ? 0 : floor_sqrt(squared - 1) / counts + 1;
}

static IntList drill_strides(MoveList moves, int64_t counts) {
  IntList strides = {0};
  for (size_t i = 0; i < moves.size; i++) {
    stet_push(&strides, stride(moves.data[i], counts));
  }
  return strides;
}

static IntList drill_squared_distances(PointList starts, PointList spots) {
  IntList table = {0};
  for (size_t row = 0; row < starts.size; row++) {
    dr_point start = to_dr_point(starts.data[row]);
    for (size_t column = 0; column < spots.size; column++) {
      stet_push(&table, dr_squared_distance(start, to_dr_point(spots.data[column])));
    }
  }
  return table;
}

static ClosePassList drill_close_passes(MoveList moves, int64_t clearance, int64_t counts) {
  ClosePassList passes = {0};
  for (size_t first = 0; first < moves.size; first++) {
    for (size_t second = first + 1; second < moves.size; second++) {
      dr_move a = to_dr_move(moves.data[first]), b = to_dr_move(moves.data[second]);
      if (!dr_too_close(a, b, clearance)) continue;

      dr_approach closest = dr_closest_approach(a, b);
      stet_push(&passes, (ClosePass){first, second, closest.gap, llround(closest.when * counts * 10)});
    }
  }
  return passes;
}

// Some close passes: how many, and their smallest gap, which is the clearance if there are none.
typedef struct { int64_t count, gap; } Tally;

static void add_pass(Tally *tally, int64_t gap) {
  tally->count++;
  tally->gap = smaller(tally->gap, gap);
}

// Whether two players would be in fewer close passes if they traded spots, with none closer than the
// closest that either is in now. `passes` has those that each player is in now.
static bool exchange_helps(MoveList moves, const Tally *passes, Exchange exchange, int64_t clearance) {
  size_t first = exchange.first, second = exchange.second;
  dr_move old_a = to_dr_move(moves.data[first]), old_b = to_dr_move(moves.data[second]);
  int64_t before = passes[first].count + passes[second].count - dr_too_close(old_a, old_b, clearance);
  int64_t gap = smaller(passes[first].gap, passes[second].gap);

  dr_move a = {old_a.from, old_b.to}, b = {old_b.from, old_a.to};
  if (dr_too_close(a, b, gap)) return false;

  int64_t after = dr_too_close(a, b, clearance);
  for (size_t other = 0; other < moves.size && after < before; other++) {
    if (other == first || other == second) continue;
    dr_move move = to_dr_move(moves.data[other]);
    int64_t close = dr_too_close(a, move, clearance) + dr_too_close(b, move, clearance);
    if (close && (dr_too_close(a, move, gap) || dr_too_close(b, move, gap))) return false;
    after += close;
  }
  return after < before;
}

static IntOrNone drill_first_helpful_exchange(MoveList moves, ExchangeList exchanges, int64_t clearance) {
  Tally *passes = stet_allocate(moves.size * sizeof *passes);
  for (size_t i = 0; i < moves.size; i++) passes[i] = (Tally){0, clearance};
  for (size_t first = 0; first < moves.size; first++) {
    for (size_t second = first + 1; second < moves.size; second++) {
      dr_move a = to_dr_move(moves.data[first]), b = to_dr_move(moves.data[second]);
      if (!dr_too_close(a, b, clearance)) continue;

      int64_t gap = dr_closest_approach(a, b).gap;
      add_pass(&passes[first], gap);
      add_pass(&passes[second], gap);
    }
  }

  for (size_t i = 0; i < exchanges.size; i++) {
    if (exchange_helps(moves, passes, exchanges.data[i], clearance)) return (IntOrNone){.is_some = true, .value = i};
  }
  return (IntOrNone){0};
}

static IntList drill_nearest_free_spots(PointList starts, PointList spots) {
  dr_point *points = stet_allocate(spots.size * sizeof *points);
  bool *taken = stet_allocate(spots.size * sizeof *taken);
  for (size_t i = 0; i < spots.size; i++) points[i] = to_dr_point(spots.data[i]);

  // The operation requires a spot for each player, so one is always free.
  IntList chosen = {0};
  for (size_t i = 0; i < starts.size; i++) {
    size_t spot = dr_nearest_free_spot(to_dr_point(starts.data[i]), points, taken, spots.size);
    taken[spot] = true;
    stet_push(&chosen, spot);
  }
  return chosen;
}
