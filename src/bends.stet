// Bends a player's path around a near collision, by giving it a halfway point.
import ./near_collisions { near_collisions_of, coming_within_grows, passes_within, smallest_gap }
import ./geometry { Coordinate, Length, Move, Point, are_ever_close, closeness_is_mutual }
import ./plan { Plan, only_adds_vias, routes }
import ./rules {
  can_reach, near_collision_count, comes_within, anyone_comes_within, is_covered, is_nowhere_closer,
  limit_of,
}
import ./transition { Transition }

part proofs/bends

// How many steps from a path's midpoint the search goes, each way in x and in y.
const max_steps = 8

spec fn straightened(moves: [Move], player: Int) -> [Move] {
  moves.with_item_at(player, Move { from: moves[player].from, to: moves[player].to })
}

// What has to be true of every bend, given the moves just after it. It saves a near collision,
// keeps the player within their limit, and makes their closest near collision no closer, as gaps
// are printed.
spec fn is_sound(transition: Transition, moves: [Move], player: Int) -> Bool {
  straight = straightened(moves, player)
  moves[player].from != moves[player].to
    and near_collision_count(moves, transition.clearance)
      < near_collision_count(straight, transition.clearance)
    and is_covered(moves[player], limit_of(transition, player), transition.counts)
    and every distance in 0..=transition.clearance {
      if comes_within(moves, player, distance) { comes_within(straight, player, distance) }
    }
}

// Whether bending these players' straight paths in order turns `before` into `after`, and each bend
// is sound in its turn.
spec fn is_sound_run(transition: Transition, before: [Move], bent: [Size], after: [Move]) -> Bool {
  player = bent.last() else return before == after
  player < after.size
    and player < transition.players.size
    and is_sound(transition, after, player)
    and is_sound_run(transition, before, bent[..bent.size - 1], straightened(after, player))
}

pub spec fn leads_soundly(before: Plan, bent: [Size], after: Plan) -> Bool {
  only_adds_vias(before, after)
    and is_sound_run(before.transition, routes(before), bent, routes(after))
}

// So everyone who is bent is within their limit, no near collision is closer than the closest was,
// and each bend leaves fewer near collisions in all.
pub proof fn bends_do_no_harm(before: Plan, bent: [Size], after: Plan) {
  spec clearance = before.transition.clearance

  require leads_soundly(before, bent, after)

  claim every player, spot in after.spot_of {
    routes(after)[player] == routes(before)[player] or can_reach(after.transition, player, spot)
  }

  claim is_nowhere_closer(routes(before), routes(after), clearance)
  claim near_collision_count(routes(after), clearance) + bent.size
    <= near_collision_count(routes(before), clearance)

  run_does_no_harm(before.transition, routes(before), bent, routes(after))
}

spec fn is_allowed(plan: Plan, player: Int, via: Point) -> Bool {
  move = routes(plan)[player]
  move.via is none
    and is_sound(plan.transition, routes(plan).with_item_at(player, Move { ..move, via }), player)
}

// Bends paths until a whole round bends nobody, and returns their players in order.
pub fn bend_paths(edit plan: Plan) -> List<Size> {
  claim leads_soundly(old plan, result, plan)

  var bent = List<Size>()
  loop {
    earlier = bent.size
    for player in 0..plan.spot_of.size {
      via = best_via(plan, player) else continue
      spec before = plan
      plan.bend(player, via)
      proof run_goes_on(old plan, bent, before, player, via, plan)
      bent.push(player)
    }

    if bent.size == earlier { return bent }
  }
}

// Returns the allowed halfway point that leaves the fewest near collisions, if the player can be
// bent.
fn best_via(plan: Plan, player: Size) -> Point? {
  require player < plan.spot_of.size
  claim if result is some(via) { is_allowed(plan, player, via) }

  straight = plan.move_of(player)
  if straight.via is not none or straight.from == straight.to { return none }

  clearance = plan.transition.clearance
  var moves = plan.moves()
  var fewest = near_collisions_of(moves, player, clearance), best: Point? = none
  if fewest == 0 { return none }

  spec at_first = fewest
  gap = smallest_gap(moves, player, clearance)
  limit = plan.transition.limit_for(plan.transition.players[player].section)
  for via in points_to_try(straight, clearance) {
    // So a point that beats the best so far also beats the straight path.
    invariant fewest <= at_first

    moves[player].via = via
    if not moves[player].fits(limit, plan.transition.counts) { continue }
    left = near_collisions_of(moves, player, clearance)
    if left < fewest and not passes_within(moves, player, gap) {
      proof point_is_allowed(plan, player, via, moves, gap)
      fewest = left
      best = via
      if fewest == 0 { break }
    }
  }

  best
}

// Returns the points around the move's midpoint, in the order that breaks ties.
fn points_to_try(move: Move, clearance: Length) -> List<Point> {
  step = clearance.ceil_div(2)
  ys = around_middle(move.from.y, move.to.y, step)
  around_middle(move.from.x, move.to.x, step)
    .flat_map(x => ys.map(y => Point { x, y }))
    .sorted_by(via => (Move { ..move, via }.squared_span(), via.x, via.y))
}

// Leaves out any that are beyond the chart's range of numbers.
fn around_middle(from: Coordinate, to: Coordinate, step: Length) -> List<Coordinate> {
  middle = (from + to).floor_div(2)
  var found = List<Coordinate>()
  for steps in -max_steps..=max_steps {
    if Coordinate.of(middle + steps * step) is some(coordinate) { found.push(coordinate) }
  }

  found
}
