// Why a genuine crowd shows that no plan is shorter. It's the pigeonhole principle.
part of matching

spec fn Crowd.reaches(self, transition: Transition, spot: Size) -> Bool {
  any player in @players {
    player < transition.players.size
      and spot < transition.spots.size
      and transition.may_take(player, spot)
      and transition.squared_span(player, spot) < @squared_distance
  }
}

spec fn Crowd.sends_one_far(self, transition: Transition, rival: [Size]) -> Bool {
  any player in @players {
    player < transition.players.size
      and transition.players[player].section == @section
      and not has_pin(transition, player)
      and squared_span(route(transition, player, rival[player])) >= @squared_distance
  }
}

spec fn Crowd.always_sends_one_far(self, transition: Transition) -> Bool {
  every rival: List<Size> {
    if fills_the_spots(transition, rival) { @sends_one_far(transition, rival) }
  }
}

proof fn too_few_near_spots(crowd: Crowd, transition: Transition, near_spots: [Size]) {
  require every player in crowd.players {
    player < transition.players.size
      and transition.players[player].section == crowd.section
      and not has_pin(transition, player)
  }

  require crowd.players.all_distinct(player => player), near_spots.size < crowd.players.size
  require every spot in 0..transition.spots.size {
    if crowd.reaches(transition, spot) { near_spots.has(spot) }
  }

  claim crowd.always_sends_one_far(transition)

  prove every rival: List<Size> {
    if fills_the_spots(transition, rival) { crowd.sends_one_far(transition, rival) }
  } by {
    if not crowd.sends_one_far(transition, rival) {
      each_needs_a_spot(rival, crowd.players, near_spots)
    }
  }
}

proof fn each_needs_a_spot(rival: [Size], players: [Size], spots: [Size]) {
  require rival.all_distinct(spot => spot), players.all_distinct(player => player)
  require every player in players { player < rival.size and spots.has(rival[player]) }
  claim players.size <= spots.size

  spec taken = players.map(player => rival.get(player) else 0)

  pigeonhole(taken, spot => spot, spots)
}

proof fn crowds_bound_every_rival(plan: Plan, crowds: [Crowd]) {
  require every crowd in crowds { crowd.always_sends_one_far(plan.transition) }
  require every player in 0..plan.spot_of.size { is_accounted_for(plan, crowds, player) }
  claim is_shortest(plan)

  prove every rival: List<Size> {
    if fills_the_spots(plan.transition, rival) {
      every player in 0..plan.spot_of.size { is_no_shorter(rival, plan, player) }
    }
  } by {
    prove every player in 0..plan.spot_of.size { is_no_shorter(rival, plan, player) } by {
      if plan.transition.spots[plan.spot_of[player]].pinned_player == player {
        pin_binds_every_rival(plan, rival, player)
      }
    }
  }
}

proof fn pin_binds_every_rival(plan: Plan, rival: [Size], player: Size) {
  require fills_the_spots(plan.transition, rival), player < plan.spot_of.size
  require plan.transition.spots[plan.spot_of[player]].pinned_player == player
  claim rival[player] == plan.spot_of[player]

  pigeonhole_in_range(rival, spot => spot, 0, rival.size)
}
