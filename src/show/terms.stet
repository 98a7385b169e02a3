// What it means for a show's marches to follow its chart.
part of show

// Whether these are the same players, standing on the spots that the plan sent them to.
spec fn stand_where_sent(players: [Player], plan: Plan) -> Bool {
  players.size == plan.spot_of.size and every index, player in players {
    player.name == plan.transition.players[index].name
      and player.section == plan.transition.players[index].section
      and player.at == plan.transition.spots[plan.spot_of[index]].at
  }
}

// Whether this is the picture that the band is in after the first `done` marches.
spec fn is_reached(
  chart: Chart,
  marches: [March],
  done: Int,
  title: Str,
  players: [Player],
) -> Bool {
  if done == 0 {
    return title == chart.start_title and players == chart.players
  }

  last = marches[done - 1]
  title == last.to_title and stand_where_sent(players, last.outcome.marched.plan)
}

// Whether each march goes to its own picture, with that picture's spots, pins, halfway points,
// counts and limit, from where the march before it left the players.
pub spec fn follows_chart(chart: Chart, marches: [March]) -> Bool {
  marches.size <= chart.pictures.size and every index, march in marches {
    transition = march.outcome.marched.plan.transition
    march.to_title == chart.pictures[index].title
      and transition.spots == chart.pictures[index].spots
      and transition.vias == chart.pictures[index].vias
      and transition.counts == chart.pictures[index].counts
      and transition.limit == chart.pictures[index].limit
      and transition.clearance == chart.clearance
      and is_reached(chart, marches, index, march.from_title, transition.players)
  }
}
