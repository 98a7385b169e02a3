// Why the search's tests make a bend sound, and why sound bends do no harm.
part of bends

proof fn point_is_allowed(plan: Plan, player: Int, via: Point, moves: [Move], gap: Int) {
  spec before = routes(plan)
  spec clearance = plan.transition.clearance

  require 0 <= player < moves.size, straightened(moves, player) == before
  require moves[player].via == via, moves[player].from != moves[player].to
  require is_covered(moves[player], limit_of(plan.transition, player), plan.transition.counts)
  require near_collision_count(moves, clearance)
      - near_collision_count(moves.without(player), clearance)
    < near_collision_count(before, clearance)
      - near_collision_count(before.without(player), clearance)
  require gap >= 0, not comes_within(moves, player, gap)
  require gap == clearance or comes_within(before, player, gap + 1)

  claim is_allowed(plan, player, via)

  // The pairs among everyone else are as they were.
  prove moves.without(player) == before.without(player)
  prove every distance in 0..=clearance {
    if comes_within(moves, player, distance) { comes_within(before, player, distance) }
  } by {
    // The bent path comes within no distance up to the gap, and the straight one within any other.
    coming_within_grows(moves, player, distance, gap)
    coming_within_grows(before, player, gap + 1, distance)
  }
}

proof fn run_goes_on(
  start: Plan,
  bent: [Size],
  before: Plan,
  player: Size,
  via: Point,
  after: Plan,
) {
  require leads_soundly(start, bent, before), only_adds_vias(before, after)
  require player < before.spot_of.size, is_allowed(before, player, via)
  require routes(after)
    == routes(before).with_item_at(player, Move { ..routes(before)[player], via })
  claim leads_soundly(start, bent + [player], after)
}

// A near collision either involves the player, or is as it was.
proof fn bend_brings_nobody_closer(transition: Transition, moves: [Move], player: Int) {
  require 0 <= player < min(moves.size, transition.players.size),
    is_sound(transition, moves, player)

  spec straight = straightened(moves, player)
  claim every distance in 0..=transition.clearance {
    if anyone_comes_within(moves, distance) { anyone_comes_within(straight, distance) }
  } by {
    prove every a in 0..moves.size {
      every b in 0..moves.size {
        if a != b and are_ever_close(moves[a], moves[b], distance) {
          anyone_comes_within(straight, distance)
        }
      }
    } by {
      closeness_is_mutual(moves[a], moves[b], distance)
    }
  }
}

proof fn run_does_no_harm(transition: Transition, before: [Move], bent: [Size], after: [Move]) {
  require is_sound_run(transition, before, bent, after), after.size == transition.players.size

  spec clearance = transition.clearance
  claim before.size == after.size and every player, move in after {
    move == before[player] or is_covered(move, limit_of(transition, player), transition.counts)
  }

  claim is_nowhere_closer(before, after, clearance)
  claim near_collision_count(after, clearance) + bent.size
    <= near_collision_count(before, clearance)

  if bent.last() is some(player) {
    bend_brings_nobody_closer(transition, after, player)
    run_does_no_harm(transition, before, bent[..bent.size - 1], straightened(after, player))
  }
}
