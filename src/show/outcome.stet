// What planning one march gives, and what's promised of it.
part of show

// The plans for one transition. The band marches the last, and the others are to compare.
pub type Outcome {
  pub readonly by_old_rule: Measured,
  pub readonly matched: Measured,
  pub readonly repaired: Measured,
  pub readonly exchanges: List<Exchange>,
  pub readonly may_bend: Bool,  // whether bends were asked for
  pub readonly marched: Measured,
}
  claim @by_old_rule.plan.transition == @repaired.plan.transition
    and @matched.plan.transition == @repaired.plan.transition
    and matching.is_shortest(@matched.plan)
    and repair.pushes_nobody_too_far(@matched.plan, @repaired.plan)

  claim @by_old_rule.bends.is_empty() and @matched.bends.is_empty() and @repaired.bends.is_empty()

  // Repairs never leave more near collisions than they found, and leave fewer if there are any.
  claim @repaired.near_collisions.size <= @matched.near_collisions.size
  claim @exchanges.is_empty() or @repaired.near_collisions.size < @matched.near_collisions.size

  // The listed exchanges are what led to the repaired plan. Each achieved something, and none made
  // its two players' closest near collision closer.
  claim repair.leads_soundly(@matched.plan, @exchanges, @repaired.plan)

  // The closest near collision, as it's printed, is never closer after the repairs than it was as
  // matched.
  claim every collision in @repaired.near_collisions {
    any earlier in @matched.near_collisions { earlier.gap <= collision.gap }
  }

  // The band marches the repaired plan, with any bends. Each saved a near collision, kept its
  // player within their limit, and made their closest near collision no closer.
  claim @marched.plan == @repaired.plan and are_sound(@marched.plan, @marched.bends)
  claim @may_bend or @marched.bends.is_empty()

  // Whatever the bends are, the chart's halfway points are kept, and the list of near collisions
  // gets no longer and no closer.
  claim every player, move in @repaired.moves {
    if move.via is not none { @marched.moves[player] == move }
  }

  claim @marched.near_collisions.size + @marched.bends.size <= @repaired.near_collisions.size
  claim every collision in @marched.near_collisions {
    any earlier in @repaired.near_collisions { earlier.gap <= collision.gap }
  }
