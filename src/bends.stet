// Bends a player's path around a near collision, by giving it a halfway point. The plan is left as
// it is, and the bends are a list to go with it.
import ./geometry { Coordinate, Length, Move, Point, are_ever_close, closeness_is_mutual }
import ./near_collisions { coming_within_grows, near_collisions_of, passes_within, smallest_gap }
import ./plan { Plan, routes }
import ./rules {
  anyone_comes_within, comes_within, is_nowhere_closer, is_within_limit, near_collision_count,
}
import ./transition { Transition }

part proofs/bends

// How many steps from a path's midpoint the search goes, each way in x and in y.
const max_steps = 8

// A halfway point that the search found, and not one that the chart gave.
pub data Bend { player: Size, via: Point }

// The moves once these bends are made.
pub spec fn after_bends(moves: [Move], bends: [Bend]) -> [Move] {
  claim result.size == moves.size
  claim every player, move in moves {
    result[player].from == move.from and result[player].to == move.to
  }

  bend = bends.last() else return moves
  before = after_bends(moves, bends[..bends.size - 1])
  move = before.get(bend.player) else return before
  before.with_item_at(bend.player, Move { ..move, via: bend.via })
}

pub fn bent_moves(plan: Plan, bends: [Bend]) -> List<Move> {
  claim result == after_bends(routes(plan), bends)

  var moves = plan.moves()
  for bend in bends { moves[bend.player].via = bend.via }

  moves
}

// What has to be true of every bend, given the moves just before it. It's for a player who is on a
// straight path to another spot. It saves a near collision, keeps them within their limit, and
// makes their closest near collision no closer, as gaps are printed.
spec fn is_sound(transition: Transition, moves: [Move], bend: Bend) -> Bool {
  Bend { player, via } = bend
  move = moves.get(player) else return false
  after = moves.with_item_at(player, Move { ..move, via })
  player < transition.players.size
    and move.via is none
    and move.from != move.to
    and near_collision_count(after, transition.clearance)
      < near_collision_count(moves, transition.clearance)
    and is_within_limit(transition, player, after[player])
    and every distance in 0..=transition.clearance {
      if comes_within(after, player, distance) { comes_within(moves, player, distance) }
    }
}

// Whether each of the plan's bends is sound in its turn.
pub spec fn are_sound(plan: Plan, bends: [Bend]) -> Bool {
  bend = bends.last() else return true
  earlier = bends[..bends.size - 1]
  are_sound(plan, earlier) and is_sound(plan.transition, after_bends(routes(plan), earlier), bend)
}

// So everyone who is bent had no halfway point and is within their limit, no near collision is
// closer than the closest was, and each bend leaves fewer near collisions in all.
pub proof fn bends_do_no_harm(plan: Plan, bends: [Bend]) {
  require are_sound(plan, bends)

  spec clearance = plan.transition.clearance
  spec before = routes(plan)
  spec after = after_bends(before, bends)
  claim every player, move in after {
    move == before[player]
      or (before[player].via is none and is_within_limit(plan.transition, player, move))
  }

  claim is_nowhere_closer(before, after, clearance)
  claim near_collision_count(after, clearance) + bends.size
    <= near_collision_count(before, clearance)

  if bends.last() is some(bend) {
    spec earlier = bends[..bends.size - 1]
    bends_do_no_harm(plan, earlier)
    bend_brings_nobody_closer(plan.transition, after_bends(before, earlier), bend)
  }
}

// Bends paths until a whole round bends nobody, and returns the bends in order.
pub fn find_bends(plan: Plan) -> List<Bend> {
  claim are_sound(plan, result)

  var moves = plan.moves(), bends = List<Bend>()
  loop {
    invariant are_sound(plan, bends) and moves == after_bends(routes(plan), bends)

    earlier = bends.size
    for player in 0..plan.spot_of.size {
      via = best_via(plan.transition, moves, player) else continue
      moves[player].via = via
      bends.push(Bend { player, via })
    }

    if bends.size == earlier { return bends }
  }
}

// Returns the allowed halfway point that leaves the fewest near collisions, if the player can be
// bent.
fn best_via(transition: Transition, moves: [Move], player: Size) -> Point? {
  require player < moves.size, player < transition.players.size
  claim if result is some(via) { is_sound(transition, moves, Bend { player, via }) }

  straight = moves[player]
  if straight.via is not none or straight.from == straight.to { return none }

  clearance = transition.clearance
  var fewest = near_collisions_of(moves, player, clearance), best: Point? = none
  if fewest == 0 { return none }

  spec at_first = fewest
  gap = smallest_gap(moves, player, clearance)
  limit = transition.limit_for(transition.players[player].section)
  var tried = copy moves
  for via in points_to_try(straight, clearance) {
    // So a point that beats the best so far also beats the straight path.
    invariant fewest <= at_first

    tried[player].via = via
    if not tried[player].fits(limit, transition.counts) { continue }
    left = near_collisions_of(tried, player, clearance)
    if left < fewest and not passes_within(tried, player, gap) {
      proof point_is_sound(transition, moves, Bend { player, via }, tried, gap)
      fewest = left
      best = via
      if fewest == 0 { break }
    }
  }

  best
}

// Returns the points around the move's midpoint, in the order that breaks ties.
fn points_to_try(move: Move, clearance: Length) -> List<Point> {
  step = clearance.ceil_div(2)
  ys = around_middle(move.from.y, move.to.y, step)
  around_middle(move.from.x, move.to.x, step)
    .flat_map(x => ys.map(y => Point { x, y }))
    .sorted_by(via => (Move { ..move, via }.squared_span(), via.x, via.y))
}

// Leaves out any that are beyond the chart's range of numbers.
fn around_middle(from: Coordinate, to: Coordinate, step: Length) -> List<Coordinate> {
  middle = (from + to).floor_div(2)
  var found = List<Coordinate>()
  for steps in -max_steps..=max_steps {
    if Coordinate.of(middle + steps * step) is some(coordinate) { found.push(coordinate) }
  }

  found
}
