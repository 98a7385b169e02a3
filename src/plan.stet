// Who goes where. Only this module can make or change a Plan, so every one keeps the rules below,
// whichever code proposed it.
import ./geometry { Move }
import ./rules { can_reach, fills_the_spots, route }
import ./transition { Group, Transition }

pub type Plan { pub readonly transition: Transition, pub readonly spot_of: List<Size> }
  claim fills_the_spots(@transition, @spot_of)

// What that means for the spots: each receives exactly one player, who is from its section, and who
// is the pinned player if it has one.
pub proof fn every_spot_is_filled(plan: Plan, spot: Size) {
  require spot < plan.transition.spots.size

  spec wanted = plan.transition.spots[spot]
  claim any player in 0..plan.transition.players.size {
    plan.spot_of[player] == spot
      and plan.transition.players[player].section == wanted.section
      and (if wanted.pinned_player is some(pinned) { player == pinned })
      and every other, taken in plan.spot_of {
        if taken == spot { other == player }
      }
  }

  pigeonhole_in_range(plan.spot_of, taken => taken, 0, plan.spot_of.size)
}

// An answer from the C module or from a search was wrong. That's a bug, whatever the chart says.
pub table FailedCheck   | message: LogLine {
  invalid_plan          | "a plan didn't give every spot one player who may take it"
  not_shortest          | "a longest stride couldn't be shown to be the shortest possible"
  wrong_distances       | "the C module's table of distances wasn't the right size"
  wrong_near_collisions | "the C module's near collisions weren't the real ones"
  wrong_approach        | "the C module's gap or count for a near collision wasn't the real one"
  unhelpful_exchange    | "an exchange that the C module chose wouldn't leave fewer near collisions"
  closer_near_collision | "an exchange that the C module chose would make a near collision closer"
  wrong_strides         | "the C module's strides weren't the real ones"
}

// Sends pinned players to their spots, and asks `choose` about the rest, a section at a time. It
// answers with a position in the group's spots for each of the group's players.
pub fn Plan.by_section(
  transition: Transition,
  choose: fn(Group) -> List<Size> fails FailedCheck,
) -> Plan {
  claim if succeeds { result.transition == transition }

  var chosen = Map<Size, Size>()
  for index, spot in transition.spots {
    if spot.pinned_player is some(player) { chosen[player] = index }
  }

  for group in transition.groups() {
    for at, choice in choose(group) {
      player = group.players.get(at) else fail FailedCheck.invalid_plan
      chosen[player] = group.spots.get(choice) else fail FailedCheck.invalid_plan
    }
  }

  var spot_of = List<Size>()
  for player in 0..transition.players.size {
    spot_of.push(chosen.get(player) else fail FailedCheck.invalid_plan)
  }

  if not transition.allows(spot_of) { fail FailedCheck.invalid_plan }
  Plan { transition, spot_of }
}

pub fn Plan.move_of(self, player: Size) -> Move { @transition.move(player, @spot_of[player]) }

// Each player's move before any bends, as the claims see it.
pub spec fn routes(plan: Plan) -> [Move] {
  claim result.size == plan.spot_of.size
  claim every player, spot in plan.spot_of {
    result[player] == route(plan.transition, player, spot)
  }

  range_list(0, plan.spot_of.size)
    .map(player => route(plan.transition, player, plan.spot_of[player]))
}

pub fn Plan.moves(self) -> List<Move> {
  claim result == routes(self)

  List.filled_by(@spot_of.size, player => @move_of(player))
}

// Two players may trade spots if each may take the other's, and can reach it within their limit.
pub fn Plan.may_exchange(self, first: Size, second: Size) -> Bool {
  @transition.may_take(first, @spot_of[second])
    and @transition.may_take(second, @spot_of[first])
    and @transition.can_reach(first, @spot_of[second])
    and @transition.can_reach(second, @spot_of[first])
}

// This is the only way to change who goes where.
pub fn Plan.exchange(edit self, first: Size, second: Size) {
  require first < @spot_of.size, second < @spot_of.size, @may_exchange(first, second)
  claim @transition == old @transition
  claim @spot_of == (old @spot_of)
    .with_item_at(first, old @spot_of[second])
    .with_item_at(second, old @spot_of[first])
  claim can_reach(@transition, first, @spot_of[first])
  claim can_reach(@transition, second, @spot_of[second])

  @spot_of.swap(first, second)
}
