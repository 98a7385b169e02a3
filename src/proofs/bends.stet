// Why the search's tests make a bend sound, and why sound bends do no harm.
part of bends

proof fn point_is_allowed(plan: Plan, player: Int, via: Point, moves: [Move], gap: Int) {
  spec before = routes(plan)
  spec clearance = plan.transition.clearance

  require 0 <= player < moves.size, straightened(moves, player) == before
  require moves[player].via == via, moves[player].from != moves[player].to
  require is_covered(
    moves[player],
    plan.transition.players[player].section.stride_limit,
    plan.transition.counts,
  )
  require collision_count(moves, clearance) - collision_count(moves.without(player), clearance)
    < collision_count(before, clearance) - collision_count(before.without(player), clearance)
  require gap >= 0, not comes_within(moves, player, gap)
  require gap == clearance or comes_within(before, player, gap + 1)

  claim is_allowed(plan, player, via)

  // The pairs among everyone else are as they were.
  prove moves.without(player) == before.without(player)
  prove moves == before.with_item_at(player, Move { ..before[player], via })
  prove every distance in 0..=clearance {
    if comes_within(moves, player, distance) { comes_within(before, player, distance) }
  } by {
    coming_within_grows(moves, player, distance, gap)
    coming_within_grows(before, player, gap + 1, distance)
  }
}

proof fn run_goes_on(
  start: Plan,
  bent: [Size],
  before: Plan,
  player: Size,
  via: Point,
  after: Plan,
) {
  require leads_soundly(start, bent, before), only_adds_vias(before, after)
  require player < before.spot_of.size, is_allowed(before, player, via)
  require routes(after)
    == routes(before).with_item_at(player, Move { ..routes(before)[player], via })
  claim leads_soundly(start, bent + [player], after)

  prove straightened(routes(after), player) == routes(before)
  prove is_sound(start.transition, routes(after), player)
  prove only_adds_vias(start, after)
}
