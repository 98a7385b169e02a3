// Plans a whole show, one picture after another. show/outcome.stet says what's promised of each
// march, and limits.stet what's promised about stride limits.
import ./bends { are_sound, bends_do_no_harm, find_bends }
import ./chart { Chart }
import ./drill { Exchange, NearCollision }
import ./geometry { are_ever_close, closeness_grows, closeness_is_mutual }
import ./matching
import ./measured { Measured }
import ./old_rule
import ./plan { Plan, routes }
import ./repair
import ./rules { anyone_comes_within, comes_within, is_nowhere_closer }
import ./transition { Player, Transition }

part show/outcome, show/terms, proofs/show

pub data March { from_title: Text, to_title: Text, outcome: Outcome }

pub fn plan_show(chart: Chart, may_bend: Bool = false) -> List<March> {
  claim if succeeds {
    result.size == chart.pictures.size and follows_chart(chart, result)
  }

  claim if succeeds {
    every march in result { march.outcome.may_bend == may_bend }
  }

  var marches = List<March>(), players = copy chart.players, from_title = copy chart.start_title
  for done, picture in chart.pictures {
    invariant marches.size == done and follows_chart(chart, marches)
    invariant is_reached(chart, marches, done, from_title, players)

    transition = Transition {
      players,
      vias: picture.vias,
      spots: picture.spots,
      counts: picture.counts,
      clearance: chart.clearance,
      limit: picture.limit,
    }

    outcome = plan_transition(transition, may_bend)
    players = players_after(outcome.marched.plan)
    marches.push(March { from_title, to_title: picture.title, outcome })
    from_title = picture.title
  }

  marches
}

fn plan_transition(transition: Transition, may_bend: Bool) -> Outcome {
  claim if succeeds {
    result.marched.plan.transition == transition and result.may_bend == may_bend
  }

  shortest = matching.shortest_strides(transition)
  var plan = copy shortest
  exchanges = repair.repair(edit plan)
  by_old_rule = Measured.of(old_rule.nearest_free_spots(transition))
  matched = Measured.of(shortest)
  repaired = Measured.of(plan)
  marched = if may_bend { Measured.of(repaired.plan, find_bends(repaired.plan)) } else { repaired }

  proof exchanges_list_no_closer_gap(matched, exchanges, repaired)
  proof bends_do_no_harm(marched.plan, marched.bends)
  proof listed_gaps_are_no_closer(repaired, marched)
  Outcome { by_old_rule, matched, repaired, exchanges, may_bend, marched }
}

fn players_after(plan: Plan) -> List<Player> {
  claim stand_where_sent(result, plan)

  List.filled_by(plan.spot_of.size, index => Player {
    ..plan.transition.players[index],
    at: plan.move_of(index).to,
  })
}
