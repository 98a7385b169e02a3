// Repairs near collisions by having two players of a section trade spots, and then shortens what
// strides it can of those that this lengthened.
import ./near_collisions
import ./drill { Drill, Exchange }
import ./geometry { Move, SquaredSpan, are_ever_close, closeness_is_mutual }
import ./plan { FailedCheck, Plan, routes }
import ./rules { anyone_comes_within, can_reach, comes_within, near_collision_count, squared_span }
import ./transition { Section }

part proofs/repair

// Whether everyone who has been sent to a different spot can reach it within their stride limit.
pub spec fn pushes_nobody_too_far(before: Plan, after: Plan) -> Bool {
  every player, spot in after.spot_of {
    spot == before.spot_of[player] or can_reach(after.transition, player, spot)
  }
}

// Whether the exchange saves a near collision, or else shortens the longer of its two strides and
// leaves both players clear of everyone.
pub spec fn achieves_something(moves: [Move], first: Int, second: Int, clearance: Int) -> Bool {
  after = near_collisions.traded(moves, first, second)
  shortens = max(squared_span(after[first]), squared_span(after[second]))
    < max(squared_span(moves[first]), squared_span(moves[second]))
  are_clear =
    not comes_within(after, first, clearance) and not comes_within(after, second, clearance)
  near_collision_count(after, clearance) < near_collision_count(moves, clearance)
    or (shortens and are_clear)
}

// What has to be true of every exchange, given the moves just before it.
pub spec fn is_sound(moves: [Move], exchange: Exchange, clearance: Int) -> Bool {
  Exchange { first, second } = exchange
  first < second < moves.size
    and near_collisions.is_no_closer(moves, first, second, clearance)
    and achieves_something(moves, first, second, clearance)
}

// Whether making the exchanges in order turns `before` into `after`, and each is sound in its turn.
pub spec fn is_sound_run(
  before: [Move],
  exchanges: [Exchange],
  after: [Move],
  clearance: Int,
) -> Bool {
  exchange = exchanges.first() else return before == after
  is_sound(before, exchange, clearance)
    and is_sound_run(
      near_collisions.traded(before, exchange.first, exchange.second),
      exchanges[1..],
      after,
      clearance,
    )
}

// So the closest near collision of all gets no closer either.
pub proof fn run_brings_nobody_closer(
  before: [Move],
  exchanges: [Exchange],
  after: [Move],
  distance: Int,
  clearance: Int,
) {
  require is_sound_run(before, exchanges, after, clearance), 0 <= distance <= clearance
  claim if anyone_comes_within(after, distance) { anyone_comes_within(before, distance) }

  if exchanges.first() is some(exchange) {
    spec next = near_collisions.traded(before, exchange.first, exchange.second)
    exchange_brings_nobody_closer(before, exchange, distance, clearance)
    run_brings_nobody_closer(next, exchanges[1..], after, distance, clearance)
  }
}

pub spec fn leads_soundly(before: Plan, exchanges: [Exchange], after: Plan) -> Bool {
  is_sound_run(routes(before), exchanges, routes(after), before.transition.clearance)
}

spec fn near_collisions_in(plan: Plan) -> Int {
  near_collision_count(routes(plan), plan.transition.clearance)
}

// Makes exchanges until none is left that would save a near collision or shorten a lengthened move,
// and returns them in order.
pub fn repair(edit plan: Plan) -> List<Exchange> {
  claim plan.transition == old plan.transition and pushes_nobody_too_far(old plan, plan)
  claim near_collisions_in(plan) <= near_collisions_in(old plan)
  claim if succeeds { leads_soundly(old plan, result, plan) }
  claim if succeeds and not result.is_empty() {
    near_collisions_in(plan) < near_collisions_in(old plan)
  }

  claim Drill.first_helpful_exchange.calls.size <= 3 * near_collisions_in(old plan) + 1

  unrepaired = copy plan
  var exchanges = List<Exchange>()
  loop {
    invariant Drill.first_helpful_exchange.calls.size
      <= 3 * (near_collisions_in(old plan) - near_collisions_in(plan))

    spec before_saving = plan
    helpful = save_near_collisions(edit plan)
    proof repairs_join(old plan, exchanges, before_saving, helpful, plan)
    if helpful.is_empty() { return exchanges }
    exchanges.append(helpful)

    // Shortening a move can open the way to saving another near collision.
    shortening = shorten_moves(edit plan, unrepaired)
    if shortening.is_empty() { return exchanges }
    exchanges.append(shortening)
  }
}

// Makes exchanges until the C module finds none that helps.
fn save_near_collisions(edit plan: Plan) -> List<Exchange> {
  claim plan.transition == old plan.transition and pushes_nobody_too_far(old plan, plan)
  claim near_collisions_in(plan) <= near_collisions_in(old plan)
  claim if succeeds {
    near_collisions_in(plan) + result.size <= near_collisions_in(old plan)
  }

  claim if succeeds { leads_soundly(old plan, result, plan) }

  // Each turn of this loop, and of a round's, asks the C module. So they end whatever it answers.
  claim Drill.first_helpful_exchange.calls.size <= 2 * near_collisions_in(old plan) + 1

  var exchanges = List<Exchange>()
  loop {
    invariant near_collisions_in(plan) + exchanges.size <= near_collisions_in(old plan)
    invariant Drill.first_helpful_exchange.calls.size <= 2 * exchanges.size

    spec before = plan
    made = repair_round(edit plan)
    proof repairs_join(old plan, exchanges, before, made, plan)
    if made.is_empty() { return exchanges }
    exchanges.append(made)
  }
}

// Goes through the candidates once, and makes those exchanges that help.
fn repair_round(edit plan: Plan) -> List<Exchange> {
  claim plan.transition == old plan.transition and pushes_nobody_too_far(old plan, plan)
  claim near_collisions_in(plan) <= near_collisions_in(old plan)
  claim if succeeds {
    near_collisions_in(plan) + result.size <= near_collisions_in(old plan)
  }

  claim if succeeds { leads_soundly(old plan, result, plan) }
  claim Drill.first_helpful_exchange.calls.size <= near_collisions_in(old plan) + 1
  claim if succeeds { Drill.first_helpful_exchange.calls.size <= result.size + 1 }

  var made = List<Exchange>(), pending = candidates(plan)
  loop {
    invariant near_collisions_in(plan) + made.size <= near_collisions_in(old plan)
    invariant Drill.first_helpful_exchange.calls.size == made.size

    exchanges = pending.map(candidate => candidate.exchange)
    at = Drill.first_helpful_exchange(plan.moves(), exchanges, plan.transition.clearance)
      else return made
    chosen = exchanges.get(at) else fail FailedCheck.unhelpful_exchange
    section = copy plan.transition.players[chosen.first].section
    longest = longest_squared_span(plan, section)
    spec before = plan
    make_helpful_exchange(edit plan, chosen)
    proof repairs_join(old plan, made, before, [chosen], plan)
    made.push(chosen)

    // If the section's longest stride has changed, so has which candidates would lengthen it.
    if longest_squared_span(plan, section) != longest { return made }

    // These two players' other candidates are out of date. Lengthening is a last resort, so it
    // waits for a new round, in case this exchange has opened a gentler way.
    pending = pending[at + 1..].filter(
      candidate => not candidate.lengthens and not share_a_player(candidate.exchange, chosen)
    )
  }
}

// Fails, and changes nothing, unless the exchange leaves fewer near collisions, and keeps its two
// players' closest one from getting closer.
fn make_helpful_exchange(edit plan: Plan, exchange: Exchange) {
  claim plan.transition == old plan.transition and pushes_nobody_too_far(old plan, plan)
  claim if succeeds {
    near_collisions_in(plan) < near_collisions_in(old plan)
  } else {
    plan == old plan
  }

  claim if succeeds { leads_soundly(old plan, [exchange], plan) }

  Exchange { first, second } = exchange
  moves = plan.moves()
  if near_collisions.saved_by_exchange(moves, first, second, plan.transition.clearance) <= 0 {
    fail FailedCheck.unhelpful_exchange
  }

  if near_collisions.brings_closer(moves, first, second, plan.transition.clearance) {
    fail FailedCheck.closer_near_collision
  }

  plan.exchange(first, second)
  prove routes(plan) == near_collisions.traded(routes(old plan), first, second)
}

fn share_a_player(a: Exchange, b: Exchange) -> Bool {
  a.first == b.first or a.first == b.second or a.second == b.first or a.second == b.second
}

data Candidate {
  exchange: Exchange,
  longer_squared_span: SquaredSpan,  // of the two new moves
  lengthens: Bool,                   // whether it would make the section's longest stride longer
}

// Returns the exchanges that are allowed and that involve someone in a near collision, gentlest
// first.
fn candidates(plan: Plan) -> List<Candidate> {
  transition = plan.transition
  var is_involved = List.filled(plan.spot_of.size, false)
  for collision in Drill.near_collisions(plan.moves(), transition.clearance, transition.counts) {
    if not (collision.first < collision.second < is_involved.size) {
      fail FailedCheck.wrong_near_collisions
    }

    is_involved[collision.first] = true
    is_involved[collision.second] = true
  }

  var found = List<Candidate>()
  for group in transition.groups() {
    longest = longest_squared_span(plan, group.section)
    for at, second in group.players {
      for first in group.players[..at] {
        if not (is_involved[first] or is_involved[second]) { continue }
        if not plan.may_exchange(first, second) { continue }
        longer_squared_span = squared_span_if_traded(plan, first, second)
        found.push(Candidate {
          exchange: Exchange { first, second },
          longer_squared_span,
          lengthens: longer_squared_span > longest,
        })
      }
    }
  }

  found.sort_by(candidate => (candidate.lengthens, candidate.longer_squared_span))
  found
}

// Of the longer of the two new moves.
fn squared_span_if_traded(plan: Plan, first: Size, second: Size) -> SquaredSpan {
  max(
    plan.transition.squared_span(first, plan.spot_of[second]),
    plan.transition.squared_span(second, plan.spot_of[first]),
  )
}

fn longest_squared_span(plan: Plan, section: Section) -> SquaredSpan {
  var longest: SquaredSpan = 0
  for index, player in plan.transition.players {
    if player.section == section { longest = max(longest, plan.move_of(index).squared_span()) }
  }

  longest
}

// Shortens the moves that are longer than any in their group was before the repairs. Each exchange
// replaces a move with two shorter ones, so this ends.
fn shorten_moves(edit plan: Plan, unrepaired: Plan) -> List<Exchange> {
  claim plan.transition == old plan.transition and pushes_nobody_too_far(old plan, plan)
  claim near_collisions_in(plan) <= near_collisions_in(old plan)
  claim leads_soundly(old plan, result, plan)

  var made = List<Exchange>()
  while first_shortening(plan, unrepaired) is some(exchange) {
    spec before = plan
    plan.exchange(exchange.first, exchange.second)
    prove routes(plan) == near_collisions.traded(routes(before), exchange.first, exchange.second)
    proof repairs_join(old plan, made, before, [exchange], plan)
    made.push(exchange)
  }

  made
}

// Both players have to end up clear of everyone, so that a shorter stride is never bought with a
// new near collision, or a closer one.
fn first_shortening(plan: Plan, unrepaired: Plan) -> Exchange? {
  claim if result is some(exchange) {
    traded = near_collisions.traded(routes(plan), exchange.first, exchange.second)
    near_collision_count(traded, plan.transition.clearance) <= near_collisions_in(plan)
      and is_sound(routes(plan), exchange, plan.transition.clearance)
  }

  moves = plan.moves()
  for group in plan.transition.groups() {
    needed = group.players.map(player => unrepaired.move_of(player).squared_span()).max()
      else panic("a group has a player")
    for at, second in group.players {
      for first in group.players[..at] {
        longer_squared_span = max(moves[first].squared_span(), moves[second].squared_span())
        if longer_squared_span > needed
            and squared_span_if_traded(plan, first, second) < longer_squared_span
            and plan.may_exchange(first, second)
            and near_collisions.leaves_both_clear(moves, first, second, plan.transition.clearance) {
          return Exchange { first, second }
        }
      }
    }
  }

  none
}
