// The terms that the claims are written in. They're worked out from the chart's own numbers, and
// call none of the program's functions, so that a slip in the code can't change a claim to match.
import ./geometry { Move, Point, are_ever_close }
import ./transition { Transition }

// The way from where the player stands to the spot.
pub spec fn route(transition: Transition, player: Int, spot: Int) -> Move {
  from = transition.players[player].at
  Move { from, to: transition.spots[spot].at, via: transition.vias[player] }
}

spec fn squared_leg(from: Point, to: Point) -> Int {
  (to.x - from.x) * (to.x - from.x) + (to.y - from.y) * (to.y - from.y)
}

pub spec fn stand_too_close(a: Point, b: Point, clearance: Int) -> Bool {
  squared_leg(a, b) < clearance * clearance
}

// The square of the move's stride times its counts. A bent move's stride is its longer leg over
// half the counts, which is the same as twice that leg over all of them.
pub spec fn squared_span(move: Move) -> Int {
  via = move.via else return squared_leg(move.from, move.to)
  2 * 2 * max(squared_leg(move.from, via), squared_leg(via, move.to))
}

// Whether `counts` strides of this length are enough for the move.
pub spec fn is_covered(move: Move, stride: Int, counts: Int) -> Bool {
  stride >= 0 and squared_span(move) <= (stride * counts) * (stride * counts)
}

// Whether `stride` is the move's span over the counts, rounded up.
pub spec fn is_stride_of(move: Move, stride: Int, counts: Int) -> Bool {
  is_covered(move, stride, counts) and not is_covered(move, stride - 1, counts)
}

// The player's stride limit: the lower of their instrument's and the march's own, if it has one.
pub spec fn limit_of(transition: Transition, player: Int) -> Int {
  instrument = transition.players[player].section.stride_limit
  if transition.limit is some(limit) and limit < instrument { limit } else { instrument }
}

pub spec fn is_within_limit(transition: Transition, player: Int, move: Move) -> Bool {
  is_covered(move, limit_of(transition, player), transition.counts)
}

// Whether the player can get to the spot without going over their limit.
pub spec fn can_reach(transition: Transition, player: Int, spot: Int) -> Bool {
  is_within_limit(transition, player, route(transition, player, spot))
}

// Whether each player has a spot to themselves, in their section and not pinned to someone else,
// with no spot left over.
pub spec fn fills_the_spots(transition: Transition, spot_of: [Size]) -> Bool {
  spot_of.size == transition.players.size
    and spot_of.size == transition.spots.size
    and spot_of.all_distinct(spot => spot)
    and every player, spot in spot_of {
      spot < transition.spots.size
        and transition.spots[spot].section == transition.players[player].section
        and if transition.spots[spot].pinned_player is some(pinned) { pinned == player }
    }
}

pub spec fn has_pin(transition: Transition, player: Int) -> Bool {
  any spot in transition.spots { spot.pinned_player is some(pinned) and pinned == player }
}

// How many of the others come closer than the clearance to the player who makes this move.
pub spec fn near_collisions_with(move: Move, others: [Move], clearance: Int) -> Int {
  others.count(other => are_ever_close(move, other, clearance))
}

// How many pairs of players come closer than the clearance.
pub spec fn near_collision_count(moves: [Move], clearance: Int) -> Int {
  claim result >= 0

  if moves.size == 0 { return 0 }
  near_collisions_with(moves[0], moves[1..], clearance)
    + near_collision_count(moves[1..], clearance)
}

// Whether the player is ever less than `distance` from anyone else.
pub spec fn comes_within(moves: [Move], player: Int, distance: Int) -> Bool {
  any other in 0..moves.size {
    other != player and are_ever_close(moves[player], moves[other], distance)
  }
}

// Whether any two players are ever less than `distance` apart.
pub spec fn anyone_comes_within(moves: [Move], distance: Int) -> Bool {
  any player in 0..moves.size { comes_within(moves, player, distance) }
}

// Whether nobody is over their limit, and no two players are ever closer than the clearance.
pub spec fn is_safe(transition: Transition, moves: [Move]) -> Bool {
  (every player, move in moves { is_within_limit(transition, player, move) })
    and every first in 0..moves.size {
      every second in first + 1..moves.size {
        not are_ever_close(moves[first], moves[second], transition.clearance)
      }
    }
}

// Whether the closest near collision of all is no closer `after` than `before`, as gaps are
// printed.
pub spec fn is_nowhere_closer(before: [Move], after: [Move], clearance: Int) -> Bool {
  every distance in 0..=clearance {
    if anyone_comes_within(after, distance) { anyone_comes_within(before, distance) }
  }
}
