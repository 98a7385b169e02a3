// A plan, any bends, and their measurements from C. They're all checked here, since a missing near
// collision could get someone hurt, and a wrong stride would mislead the arranger.
import ./bends { Bend, after_bends, bent_moves }
import ./drill { Drill, NearCollision }
import ./geometry {
  Counts, Length, Move, are_closest_at, are_ever_close, is_closest_count, is_closest_gap,
  max_length, pass_too_close,
}
import ./plan { FailedCheck, Plan, routes }
import ./rules { is_stride_of, near_collision_count, near_collisions_with }

pub type Measured {
  pub readonly plan: Plan,
  pub readonly bends: List<Bend>,
  pub readonly moves: List<Move>,
  pub readonly strides: List<Size>,
  pub readonly near_collisions: List<NearCollision>,
}
  claim @moves == after_bends(routes(@plan), @bends)
  claim are_the_strides(@strides, @moves, @plan.transition.counts)
  claim are_the_close_pairs(@near_collisions, @moves, @plan.transition.clearance)
  claim every collision in @near_collisions {
    is_accurate(collision, @moves, @plan.transition.counts)
  }

spec fn are_the_strides(strides: [Size], moves: [Move], counts: Int) -> Bool {
  strides.size == moves.size
    and every player, move in moves { is_stride_of(move, strides[player], counts) }
}

// Whether a pair is listed exactly when there's a moment at which they're too close. The size rules
// out repeats, and anything else.
spec fn are_the_close_pairs(collisions: [NearCollision], moves: [Move], clearance: Int) -> Bool {
  collisions.size == near_collision_count(moves, clearance) and every first in 0..moves.size {
    every second in first + 1..moves.size {
      collisions.any(collision => collision.first == first and collision.second == second)
        == are_ever_close(moves[first], moves[second], clearance)
    }
  }
}

// Whether it truly says how close its two players come, and when.
spec fn is_accurate(collision: NearCollision, moves: [Move], counts: Int) -> Bool {
  NearCollision { first, second, gap, tenths_of_counts } = collision
  first < second < moves.size
    and is_closest_gap(moves[first], moves[second], gap)
    and is_closest_count(moves[first], moves[second], tenths_of_counts, counts)
}

pub fn Measured.of(take plan: Plan, take bends: List<Bend> = []) -> Measured {
  claim if succeeds { result.plan == old plan and result.bends == old bends }

  moves = bent_moves(plan, bends)
  near_collisions =
    checked_near_collisions(moves, plan.transition.clearance, plan.transition.counts)
  strides = checked_strides(moves, plan.transition.counts)
  Measured { plan, bends, moves, strides, near_collisions }
}

fn checked_strides(moves: [Move], counts: Counts) -> List<Size> {
  claim if succeeds { are_the_strides(result, moves, counts) }

  strides = Drill.strides(moves, counts)
  if strides.size != moves.size { fail FailedCheck.wrong_strides }
  for player, move in moves {
    if not move.has_stride(strides[player], counts) { fail FailedCheck.wrong_strides }
  }

  strides
}

fn checked_near_collisions(
  moves: [Move],
  clearance: Length,
  counts: Counts,
) -> List<NearCollision> {
  claim if succeeds { are_the_close_pairs(result, moves, clearance) }
  claim if succeeds {
    every collision in result { is_accurate(collision, moves, counts) }
  }

  collisions = Drill.near_collisions(moves, clearance, counts)
  if collisions.map(collision => (collision.first, collision.second))
      != close_pairs(moves, clearance) {
    fail FailedCheck.wrong_near_collisions
  }

  for collision in collisions {
    if not has_true_figures(collision, moves, counts) { fail FailedCheck.wrong_approach }
  }

  collisions
}

fn has_true_figures(collision: NearCollision, moves: [Move], counts: Counts) -> Bool {
  claim if result { is_accurate(collision, moves, counts) }

  if not (collision.first < collision.second < moves.size and collision.gap < max_length) {
    return false
  }

  a = moves[collision.first]
  b = moves[collision.second]
  not pass_too_close(a, b, collision.gap)
    and pass_too_close(a, b, collision.gap + 1)
    and are_closest_at(a, b, collision.tenths_of_counts, counts)
}

fn close_pairs(moves: [Move], clearance: Length) -> List<(Size, Size)> {
  claim result.size == near_collision_count(moves, clearance)
  claim every a in 0..moves.size {
    every b in a + 1..moves.size {
      result.has((a, b)) == are_ever_close(moves[a], moves[b], clearance)
    }
  }

  var pairs = List<(Size, Size)>()
  for first in 0..moves.size {
    // The pairs that aren't listed yet are those among the players from `first` on.
    invariant pairs.size + near_collision_count(moves[first..], clearance)
      == near_collision_count(moves, clearance)

    spec listed = pairs.size
    for second in first + 1..moves.size {
      invariant pairs.size
        == listed + near_collisions_with(moves[first], moves[first + 1..second], clearance)
      invariant every a in 0..moves.size {
        every b in a + 1..moves.size {
          pairs.has((a, b))
            == ((a < first or (a == first and b < second))
              and are_ever_close(moves[a], moves[b], clearance))
        }
      }

      if pass_too_close(moves[first], moves[second], clearance) { pairs.push((first, second)) }
    }
  }

  pairs
}
