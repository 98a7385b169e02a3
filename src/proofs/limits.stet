// Why the shortest matching keeps the limits if any does, and why the printed strides show who is
// over theirs.
part of limits

proof fn matching_keeps_every_limit(plan: Plan, rival: [Size]) {
  require matching.is_shortest(plan), fills_the_spots(plan.transition, rival)
  require keeps_every_limit(plan.transition, rival)
  claim keeps_every_limit(plan.transition, plan.spot_of)
}

proof fn matching_spares_section(plan: Plan, rival: [Size], section: Section) {
  spec transition = plan.transition

  require matching.is_shortest(plan), fills_the_spots(transition, rival)
  require spares_section(transition, rival, section)

  claim spares_section(transition, plan.spot_of, section)
}

proof fn players_keep_their_sections(chart: Chart, marches: [March], index: Int, player: Int) {
  require follows_chart(chart, marches), 0 <= index < marches.size, 0 <= player < chart.players.size

  spec players = marches[index].outcome.marched.plan.transition.players
  claim players.size == chart.players.size
    and players[player].section == chart.players[player].section

  if index > 0 {
    players_keep_their_sections(chart, marches, index - 1, player)
  }
}

// The printed stride is the shortest that covers the move.
proof fn only_longer_strides_cover(move: Move, stride: Int, limit: Int, counts: Int) {
  require is_stride_of(move, stride, counts), counts > 0
  claim is_covered(move, limit, counts) == (stride <= limit)
}

proof fn overstriding_is_being_over(chart: Chart, marches: [March], index: Size, player: Size) {
  require follows_chart(chart, marches), index < marches.size, player < chart.players.size

  spec marched = marches[index].outcome.marched
  spec transition = marched.plan.transition
  claim player < marched.moves.size
  claim overstrides(chart, marches, index, player)
    == not is_within_limit(transition, player, marched.moves[player])

  players_keep_their_sections(chart, marches, index, player)
  only_longer_strides_cover(
    marched.moves[player],
    marched.strides[player],
    limit_of(transition, player),
    transition.counts,
  )
}

proof fn being_over_is_being_counted(measured: Measured, player: Size) {
  require player < measured.moves.size
  claim if players_over_limit(measured) returns counted {
    counted.has(player)
      == not is_within_limit(measured.plan.transition, player, measured.moves[player])
  }
}
