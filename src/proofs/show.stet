// Why the gaps that are listed after the exchanges or the bends are no smaller than the smallest
// before them.
part of show

proof fn exchanges_list_no_closer_gap(before: Measured, exchanges: [Exchange], after: Measured) {
  require repair.leads_soundly(before.plan, exchanges, after.plan)
  require after.plan.transition == before.plan.transition
  require before.bends.is_empty(), after.bends.is_empty()

  claim every collision in after.near_collisions {
    any earlier in before.near_collisions { earlier.gap <= collision.gap }
  }

  spec clearance = before.plan.transition.clearance
  prove every distance in 0..=clearance {
    if anyone_comes_within(after.moves, distance) { anyone_comes_within(before.moves, distance) }
  } by {
    repair.run_brings_nobody_closer(before.moves, exchanges, after.moves, distance, clearance)
  }

  listed_gaps_are_no_closer(before, after)
}

proof fn listed_gaps_are_no_closer(before: Measured, after: Measured) {
  spec clearance = before.plan.transition.clearance

  require is_nowhere_closer(before.moves, after.moves, clearance)
  require after.plan.transition.clearance == clearance

  claim every collision in after.near_collisions {
    any earlier in before.near_collisions { earlier.gap <= collision.gap }
  } by {
    listed_near_collision_is_real(after, collision)
    real_near_collision_is_listed(before, collision.gap + 1)
  }
}

proof fn listed_near_collision_is_real(measured: Measured, collision: NearCollision) {
  require measured.near_collisions.has(collision)

  spec moves = measured.moves
  spec clearance = measured.plan.transition.clearance
  claim collision.gap < clearance and anyone_comes_within(moves, collision.gap + 1)

  prove collision.first < collision.second < moves.size
  closeness_grows(moves[collision.first], moves[collision.second], clearance, collision.gap)
  prove comes_within(moves, collision.first, collision.gap + 1)
}

proof fn real_near_collision_is_listed(measured: Measured, distance: Int) {
  spec moves = measured.moves
  spec clearance = measured.plan.transition.clearance

  require 0 <= distance <= clearance, anyone_comes_within(moves, distance)

  claim any collision in measured.near_collisions { collision.gap < distance }

  prove every a in 0..moves.size {
    every b in 0..moves.size {
      if a != b and are_ever_close(moves[a], moves[b], distance) {
        any collision in measured.near_collisions { collision.gap < distance }
      }
    }
  } by {
    if a != b and are_ever_close(moves[a], moves[b], distance) {
      spec first = min(a, b)
      spec second = max(a, b)
      closeness_is_mutual(moves[a], moves[b], distance)
      prove every collision in measured.near_collisions {
        if collision.first == first and collision.second == second { collision.gap < distance }
      } by {
        closeness_grows(moves[first], moves[second], distance, collision.gap)
      }
    }
  }
}
