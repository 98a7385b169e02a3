// The C side of drill.stet. It applies the old module's measurements to whole lists.
// files: legacy
// cc: -Ilegacy legacy/drill.c -lm
#include <math.h>
#include "drill.h"
#include "stet.h"

static dr_point old_point(Point point) { return (dr_point){point.x, point.y}; }
static dr_move old_move(Move move) { return (dr_move){old_point(move.from), old_point(move.to)}; }

static IntList drill_strides(MoveList moves, int64_t counts) {
  IntList strides = {0};
  for (size_t i = 0; i < moves.size; i++) {
    stet_push(&strides, dr_stride(old_move(moves.data[i]), counts));
  }
  return strides;
}

static IntList drill_squared_distances(PointList starts, PointList spots) {
  IntList table = {0};
  for (size_t row = 0; row < starts.size; row++) {
    dr_point start = old_point(starts.data[row]);
    for (size_t column = 0; column < spots.size; column++) {
      stet_push(&table, dr_squared_distance(start, old_point(spots.data[column])));
    }
  }
  return table;
}

static ClosePassList drill_close_passes(MoveList moves, int64_t clearance, int64_t counts) {
  ClosePassList passes = {0};
  for (size_t first = 0; first < moves.size; first++) {
    for (size_t second = first + 1; second < moves.size; second++) {
      dr_move a = old_move(moves.data[first]), b = old_move(moves.data[second]);
      if (!dr_too_close(a, b, clearance)) continue;

      dr_approach closest = dr_closest_approach(a, b);
      stet_push(&passes, (ClosePass){first, second, closest.gap, llround(closest.when * counts * 10)});
    }
  }
  return passes;
}

// Counts the close passes of `first` and `second`, if they marched `a` and `b` in place of their moves.
static int64_t count_passes(MoveList moves, size_t first, size_t second, dr_move a, dr_move b, int64_t clearance) {
  int64_t count = dr_too_close(a, b, clearance);
  for (size_t other = 0; other < moves.size; other++) {
    if (other == first || other == second) continue;
    dr_move move = old_move(moves.data[other]);
    count += dr_too_close(a, move, clearance) + dr_too_close(b, move, clearance);
  }
  return count;
}

static int64_t drill_passes_saved_by_exchange(MoveList moves, int64_t first, int64_t second, int64_t clearance) {
  dr_move a = old_move(moves.data[first]), b = old_move(moves.data[second]);
  return count_passes(moves, first, second, a, b, clearance) -
         count_passes(moves, first, second, (dr_move){a.from, b.to}, (dr_move){b.from, a.to}, clearance);
}

static IntList drill_nearest_free_spots(PointList starts, PointList spots) {
  dr_point *points = stet_allocate(spots.size * sizeof *points);
  bool *taken = stet_allocate(spots.size * sizeof *taken);
  for (size_t i = 0; i < spots.size; i++) points[i] = old_point(spots.data[i]);

  // The operation requires a spot for each player, so one is always free.
  IntList chosen = {0};
  for (size_t i = 0; i < starts.size; i++) {
    size_t spot = dr_nearest_free_spot(old_point(starts.data[i]), points, taken, spots.size);
    taken[spot] = true;
    stet_push(&chosen, spot);
  }
  return chosen;
}
