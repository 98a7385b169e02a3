// Who is over their stride limit, and all that a planned show promises about limits.
import ./bends { bends_do_no_harm }
import ./chart { Chart }
import ./geometry { Move }
import ./matching
import ./measured { Measured }
import ./plan { Plan }
import ./rules {
  can_reach, fills_the_spots, has_pin, is_covered, is_safe, is_stride_of, is_within_limit, limit_of,
}
import ./show { March, Outcome, follows_chart }
import ./transition { Section, Transition }

part proofs/limits

pub fn players_over_limit(measured: Measured) -> List<Size> {
  claim result == range_list(0, measured.moves.size)
    .filter(player => not is_within_limit(measured.plan.transition, player, measured.moves[player]))

  var players = List<Size>()
  for player, move in measured.moves {
    if not measured.plan.transition.is_within_limit(player, move) { players.push(player) }
  }

  players
}

// Whether the player's printed stride on that march is longer than their instrument's limit, or
// than the picture's `limit`. It goes by the chart's own numbers, and not by `limit_of`.
spec fn overstrides(chart: Chart, marches: [March], index: Int, player: Int) -> Bool {
  stride = marches[index].outcome.marched.strides[player]
  stride > chart.players[player].section.stride_limit
    or (chart.pictures[index].limit is some(limit) and stride > limit)
}

// A player is counted as over exactly when they stride past either limit, and the march is then
// unsafe, whatever the pins or halfway points.
pub proof fn no_long_stride_is_missed(chart: Chart, marches: [March], index: Size, player: Size) {
  require follows_chart(chart, marches), index < marches.size, player < chart.players.size

  spec marched = marches[index].outcome.marched
  claim if players_over_limit(marched) returns counted {
    counted.has(player) == overstrides(chart, marches, index, player)
  }

  claim if overstrides(chart, marches, index, player) {
    not is_safe(marched.plan.transition, marched.moves)
  }

  overstriding_is_being_over(chart, marches, index, player)
  being_over_is_being_counted(marched, player)
}

// A player who strides past either limit is on the path that they were matched to. So no exchange
// or bend put them there.
pub proof fn no_repair_overstrides(chart: Chart, marches: [March], index: Size, player: Size) {
  require follows_chart(chart, marches), index < marches.size, player < chart.players.size

  spec outcome = marches[index].outcome
  claim if overstrides(chart, marches, index, player) {
    outcome.marched.moves[player] == outcome.matched.moves[player]
  }

  overstriding_is_being_over(chart, marches, index, player)
  no_bend_goes_over(outcome)
}

// A found bend leaves its player within their limit.
pub proof fn no_bend_goes_over(outcome: Outcome) {
  claim every player, move in outcome.marched.moves {
    move == outcome.repaired.moves[player]
      or is_within_limit(outcome.marched.plan.transition, player, move)
  }

  bends_do_no_harm(outcome.marched.plan, outcome.marched.bends)
}

spec fn keeps_every_limit(transition: Transition, spot_of: [Size]) -> Bool {
  every player, spot in spot_of { can_reach(transition, player, spot) }
}

// Nobody is sent past their limit if there was a way to fill the spots that avoids it.
pub proof fn nobody_is_needlessly_over(outcome: Outcome, rival: [Size]) {
  spec plan = outcome.marched.plan

  require fills_the_spots(plan.transition, rival), keeps_every_limit(plan.transition, rival)

  claim keeps_every_limit(plan.transition, plan.spot_of)

  matching_keeps_every_limit(outcome.matched.plan, rival)
}

// Whether the section's unpinned players are all within their limit.
spec fn spares_section(transition: Transition, spot_of: [Size], section: Section) -> Bool {
  every player, spot in spot_of {
    if transition.players[player].section == section and not has_pin(transition, player) {
      can_reach(transition, player, spot)
    }
  }
}

// A long pinned move, or another section's trouble, never puts a section over its limit.
pub proof fn no_section_is_needlessly_over(outcome: Outcome, rival: [Size], section: Section) {
  spec plan = outcome.marched.plan

  require fills_the_spots(plan.transition, rival), spares_section(plan.transition, rival, section)

  claim spares_section(plan.transition, plan.spot_of, section)

  matching_spares_section(outcome.matched.plan, rival, section)
}
