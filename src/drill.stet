// What the program asks of C. drill.c, beside this file, answers the port.
//
// The band's old module, legacy/drill.c, gives the distances, the nearest free spot, and the
// strides and near collisions of straight paths. The same measurements for bent paths are ours, and
// so is the search in `first_helpful_exchange`.
import ./geometry { Counts, Length, Move, Point, SquaredDistance }

// Two players who come too close. They are positions in a list of moves, and `first` is the lower.
pub data NearCollision {
  first: Size,
  second: Size,
  gap: Length,             // at their closest, rounded down
  tenths_of_counts: Size,  // when they're first that close, to the nearest tenth
}

// Two players who trade spots.
pub data Exchange { first: Size, second: Size }

pub port Drill {
  // Returns each move's stride, rounded up, so that one that's over a limit never looks within it.
  strides(moves: [Move], counts: Counts) readonly -> List<Size>

  // Returns a table with a row for each start and a column for each spot, one row after another.
  squared_distances(starts: [Point], spots: [Point]) readonly -> List<SquaredDistance>

  // Returns the pairs that come closer than the clearance, in order of `first` and then `second`.
  near_collisions(moves: [Move], clearance: Length, counts: Counts) readonly -> List<NearCollision>

  // Returns the position of the first of these exchanges that would leave fewer near collisions,
  // and wouldn't make the closest one of its two players closer. Gaps are compared rounded down.
  first_helpful_exchange(moves: [Move], exchanges: [Exchange], clearance: Length) readonly -> Size?
    require exchanges.all(exchange => exchange.first < exchange.second < moves.size)

  // The old rule: each player in turn takes the nearest spot that's still free.
  nearest_free_spots(starts: [Point], spots: [Point]) readonly -> List<Size>
    require starts.size == spots.size
}
