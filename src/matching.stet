// Gives each section the shortest possible longest stride. Everyone takes the same number of
// strides, so that's the same as the shortest possible longest move.
//
// The search and the C module's distances aren't proved. So the search also gives its reason why
// nothing shorter is possible, and that reason is checked here.
import ./bottleneck { Costs }
import ./drill { Drill }
import ./geometry { SquaredDistance }
import ./plan { FailedCheck, Plan }
import ./rules { fills_the_spots, has_pin, route, squared_span }
import ./transition { Section, Transition }

part proofs/matching

// Whether someone in `player`'s section has at least as far to go under `rival` as `player` has in
// the plan. A pinned player's move is no excuse for an unpinned player's.
pub spec fn is_no_shorter(rival: [Size], plan: Plan, player: Size) -> Bool {
  transition = plan.transition
  any other in 0..transition.players.size {
    transition.players[other].section == transition.players[player].section
      and (has_pin(transition, player) or not has_pin(transition, other))
      and squared_span(route(transition, other, rival[other]))
        >= squared_span(route(transition, player, plan.spot_of[player]))
  }
}

// Whether no way to fill the spots gives any section a shorter longest move, whether or not its
// pinned players are counted.
pub spec fn is_shortest(plan: Plan) -> Bool {
  every rival: List<Size> {
    if fills_the_spots(plan.transition, rival) {
      every player in 0..plan.spot_of.size { is_no_shorter(rival, plan, player) }
    }
  }
}

pub fn shortest_strides(transition: Transition) -> Plan {
  claim if succeeds { result.transition == transition and is_shortest(result) }

  var crowds = List<Crowd>()
  plan = Plan.by_section(transition, group => {
    cells = Drill.squared_distances(group.starts(transition), group.ends(transition))
    size = group.players.size
    if cells.size != size * size { fail FailedCheck.wrong_distances }
    costs = Costs { size, cells }
    bottleneck = costs.bottleneck()
    players = bottleneck.crowded_rows.map(row => group.players[row])
    crowds.push(Crowd { section: group.section, players, squared_distance: bottleneck.cost })
    costs.cheapest_within(bottleneck.cost)
  })

  if not is_shown_shortest(plan, crowds) { fail FailedCheck.not_shortest }
  plan
}

// Unpinned players of one section who outnumber the spots that are nearer than some distance to any
// of them. However the spots are filled, one of them has to go at least that far.
data Crowd { section: Section, players: List<Size>, squared_distance: SquaredDistance }

fn Crowd.is_near(self, transition: Transition, spot: Size) -> Bool {
  claim if not result { not @reaches(transition, spot) }

  @players.any(player => {
    transition.may_take(player, spot) and transition.squared_span(player, spot) < @squared_distance
  })
}

fn Crowd.is_genuine(self, transition: Transition) -> Bool {
  claim if result { @always_sends_one_far(transition) }

  for at, player in @players {
    if player >= transition.players.size or @players[..at].has(player) { return false }
    if transition.players[player].section != @section { return false }
    if transition.spots.any(spot => spot.pinned_player == player) { return false }
  }

  var near_spots = List<Size>()
  for spot in 0..transition.spots.size {
    if @is_near(transition, spot) { near_spots.push(spot) }
  }

  if near_spots.size >= @players.size { return false }
  proof too_few_near_spots(self, transition, near_spots)
  true
}

fn is_shown_shortest(plan: Plan, crowds: [Crowd]) -> Bool {
  claim if result { is_shortest(plan) }

  for crowd in crowds {
    if not crowd.is_genuine(plan.transition) { return false }
  }

  for player in 0..plan.spot_of.size {
    if not is_accounted_for(plan, crowds, player) { return false }
  }

  proof crowds_bound_every_rival(plan, crowds)
  true
}

// Whether the player is pinned, or goes no further than some unpinned player in their section has
// to.
fn is_accounted_for(plan: Plan, crowds: [Crowd], player: Size) -> Bool {
  spot = plan.spot_of[player]
  plan.transition.spots[spot].pinned_player == player or crowds.any(crowd => {
    crowd.section == plan.transition.players[player].section
      and plan.transition.squared_span(player, spot) <= crowd.squared_distance
  })
}
