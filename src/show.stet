// Plans a whole show, one picture after another.
import ./bends { are_sound, bends_do_no_harm, find_bends }
import ./chart { Chart }
import ./drill { NearCollision, Exchange }
import ./geometry { Move, are_ever_close, closeness_grows, closeness_is_mutual }
import ./limits { players_over_limit }
import ./matching
import ./measured { Measured }
import ./old_rule
import ./plan { Plan, routes }
import ./repair
import ./rules { anyone_comes_within, comes_within, is_nowhere_closer, is_safe, stand_too_close }
import ./transition { Player, Transition }

part proofs/show

// The plans for one transition. The band marches the last, and the others are to compare.
pub type Outcome {
  pub readonly by_old_rule: Measured,
  pub readonly matched: Measured,
  pub readonly repaired: Measured,
  pub readonly exchanges: List<Exchange>,
  pub readonly may_bend: Bool,  // whether bends were asked for
  pub readonly marched: Measured,
}
  claim @by_old_rule.plan.transition == @repaired.plan.transition
    and @matched.plan.transition == @repaired.plan.transition
    and matching.is_shortest(@matched.plan)
    and repair.pushes_nobody_too_far(@matched.plan, @repaired.plan)

  claim @by_old_rule.bends.is_empty() and @matched.bends.is_empty() and @repaired.bends.is_empty()

  // Repairs never leave more near collisions than they found, and leave fewer if there are any.
  claim @repaired.near_collisions.size <= @matched.near_collisions.size
  claim @exchanges.is_empty() or @repaired.near_collisions.size < @matched.near_collisions.size

  // The listed exchanges are what led to the repaired plan. Each achieved something, and none made
  // its two players' closest near collision closer.
  claim repair.leads_soundly(@matched.plan, @exchanges, @repaired.plan)

  // The closest near collision, as it's printed, is never closer after the repairs than it was as
  // matched.
  claim every collision in @repaired.near_collisions {
    any earlier in @matched.near_collisions { earlier.gap <= collision.gap }
  }

  // The band marches the repaired plan, with any bends. Each saved a near collision, kept its
  // player within their limit, and made their closest near collision no closer.
  claim @marched.plan == @repaired.plan and are_sound(@marched.plan, @marched.bends)
  claim @may_bend or @marched.bends.is_empty()

  // Whatever the bends are, the chart's halfway points are kept, and the list of near collisions
  // gets no longer and no closer.
  claim every player, move in @repaired.moves {
    if move.via is not none { @marched.moves[player] == move }
  }

  claim @marched.near_collisions.size + @marched.bends.size <= @repaired.near_collisions.size
  claim every collision in @marched.near_collisions {
    any earlier in @repaired.near_collisions { earlier.gap <= collision.gap }
  }

pub fn plan_transition(transition: Transition, may_bend: Bool) -> Outcome {
  claim if succeeds { result.marched.plan.transition == transition }
  claim if succeeds { result.may_bend == may_bend }

  matched = matching.shortest_strides(transition)
  var repaired = copy matched
  exchanges = repair.repair(edit repaired)
  by_old_rule = Measured.of(old_rule.nearest_free_spots(transition))
  before = Measured.of(matched)
  after = Measured.of(repaired)
  proof repairs_bring_nobody_closer(before.plan, exchanges, after.plan)
  proof listed_gaps_are_no_closer(before, after)
  marched = if may_bend { Measured.of(after.plan, find_bends(after.plan)) } else { after }
  proof bends_do_no_harm(marched.plan, marched.bends)
  proof listed_gaps_are_no_closer(after, marched)
  Outcome { by_old_rule, matched: before, repaired: after, exchanges, may_bend, marched }
}

// Whether the band can march it as it is.
pub fn Outcome.is_safe(self) -> Bool {
  claim result == is_safe(@marched.plan.transition, @marched.moves)

  // The first pair on the list is what makes it unsafe.
  prove if @marched.near_collisions.first() is some(NearCollision { first, second, .. }) {
    moves = @marched.moves
    first < second < moves.size
      and are_ever_close(moves[first], moves[second], @marched.plan.transition.clearance)
  }

  @marched.near_collisions.is_empty() and players_over_limit(@marched).is_empty()
}

pub data March { from_title: Text, to_title: Text, outcome: Outcome }

// Returns the titles of the pictures in which the near collision's two players stand too close.
pub fn March.tight_pictures(self, collision: NearCollision) -> List<Text> {
  require collision.first < collision.second < @outcome.marched.moves.size

  spec moves = @outcome.marched.moves
  spec clearance = @outcome.marched.plan.transition.clearance
  spec at_start =
    stand_too_close(moves[collision.first].from, moves[collision.second].from, clearance)
  spec at_end = stand_too_close(moves[collision.first].to, moves[collision.second].to, clearance)
  claim match (at_start, at_end) {
    (false, false) => result == []
    (true, false) => result == [@from_title]
    (false, true) => result == [@to_title]
    (true, true) => result == [@from_title, @to_title]
  }

  plan = @outcome.marched.plan
  (a, b) = (plan.move_of(collision.first), plan.move_of(collision.second))
  var titles = List<Text>()
  if a.from.is_too_close(b.from, plan.transition.clearance) { titles.push(@from_title) }
  if a.to.is_too_close(b.to, plan.transition.clearance) { titles.push(@to_title) }
  titles
}

// Whether these are the same players, standing on the spots that the plan sent them to.
spec fn stand_where_sent(players: [Player], plan: Plan) -> Bool {
  players.size == plan.spot_of.size and every index, player in players {
    player.name == plan.transition.players[index].name
      and player.section == plan.transition.players[index].section
      and player.at == plan.transition.spots[plan.spot_of[index]].at
  }
}

// Whether this is the picture that the band is in after the first `done` marches.
spec fn is_reached(
  chart: Chart,
  marches: [March],
  done: Int,
  title: Str,
  players: [Player],
) -> Bool {
  if done == 0 {
    return title == chart.start_title and players == chart.players
  }

  last = marches[done - 1]
  title == last.to_title and stand_where_sent(players, last.outcome.marched.plan)
}

// Whether each march goes to its own picture, with that picture's spots, pins, halfway points,
// counts and limit, from where the march before it left the players.
pub spec fn follows_chart(chart: Chart, marches: [March]) -> Bool {
  marches.size <= chart.pictures.size and every index, march in marches {
    transition = march.outcome.marched.plan.transition
    march.to_title == chart.pictures[index].title
      and transition.spots == chart.pictures[index].spots
      and transition.vias == chart.pictures[index].vias
      and transition.counts == chart.pictures[index].counts
      and transition.limit == chart.pictures[index].limit
      and transition.clearance == chart.clearance
      and is_reached(chart, marches, index, march.from_title, transition.players)
  }
}

pub fn plan_show(chart: Chart, may_bend: Bool = false) -> List<March> {
  claim if succeeds {
    result.size == chart.pictures.size and follows_chart(chart, result)
  }

  claim if succeeds {
    every march in result { march.outcome.may_bend == may_bend }
  }

  var marches = List<March>(), players = copy chart.players, from_title = copy chart.start_title
  for done, picture in chart.pictures {
    invariant marches.size == done and follows_chart(chart, marches)
    invariant is_reached(chart, marches, done, from_title, players)

    transition = Transition {
      players,
      vias: picture.vias,
      spots: picture.spots,
      counts: picture.counts,
      clearance: chart.clearance,
      limit: picture.limit,
    }

    outcome = plan_transition(transition, may_bend)
    players = players_after(outcome.marched.plan)
    marches.push(March { from_title, to_title: picture.title, outcome })
    from_title = picture.title
  }

  marches
}

fn players_after(plan: Plan) -> List<Player> {
  claim stand_where_sent(result, plan)

  List.filled_by(plan.spot_of.size, index => Player {
    ..plan.transition.players[index],
    at: plan.move_of(index).to,
  })
}
