import ./geometry { Length }
import ./matching
import ./old_rule
import ./samples {
  Entry, band_with_vias, bent, crowded_band, gaps_of, longest_free_squared_span, small_band,
  straight, transition_of, with_limit,
}
import ./transition { Transition }

// A tuba stands in the way of the first of two trumpets, whose stride grows from 120 to 130 if they
// trade spots.
fn blocked(stride_limit: Length, is_pinned: Bool = false, limit: Length? = none) -> Plan {
  entries = [
    Entry { move: straight((0, 0), (120, 0)) },
    Entry { move: straight((20, 50), (120, 50)), is_pinned },
    Entry { move: straight((60, 0), (60, 0)), section: "tuba" },
  ]

  matching.shortest_strides(Transition {
    ..transition_of(entries, stride_limit, clearance: 3),
    limit,
  })
}

test "an exchange takes a player round someone who's in the way" {
  var plan = blocked(stride_limit: 130)
  expect repair(edit plan) == [Exchange { first: 0, second: 1 }] and plan.spot_of == [1, 0, 2]
}

test "it isn't made if it's past the stride limit" {
  var plan = blocked(stride_limit: 129)
  expect repair(edit plan).is_empty() and plan.spot_of == [0, 1, 2]
}

test "it may go up to the march's own limit, and no further" {
  var at_limit = blocked(stride_limit: 200, limit: 130)
  var past_limit = blocked(stride_limit: 200, limit: 129)
  expect repair(edit at_limit).size == 1 and repair(edit past_limit).is_empty()
}

test "a higher limit for the march doesn't let it go past the instrument's" {
  var at_limit = blocked(stride_limit: 130, limit: 200)
  var past_limit = blocked(stride_limit: 129, limit: 200)
  expect repair(edit at_limit).size == 1 and repair(edit past_limit).is_empty()
}

test "it isn't made with a pinned player" {
  var plan = blocked(stride_limit: 130, is_pinned: true)
  expect repair(edit plan).is_empty() and plan.spot_of == [0, 1, 2]
}

test "an exchange takes a player round someone else's halfway point" {
  entries = [
    Entry { move: straight((0, 0), (120, 0)) },
    Entry { move: straight((20, 50), (120, 50)) },
    Entry { move: bent((60, -40), (60, 0), (60, -40)), section: "tuba", is_pinned: true },
  ]
  var plan = matching.shortest_strides(transition_of(entries, stride_limit: 130, clearance: 3))
  expect repair(edit plan) == [Exchange { first: 0, second: 1 }]
}

test "an exchange that leaves no fewer near collisions is refused, whatever the C module says" {
  // Two trumpets start out too close, which no exchange can mend. A tuba stands off to one side, or
  // where it would then be in their way.
  tuba = each((500, 500), (60, 22))
  entries = [
    Entry { move: straight((0, 0), (120, 0)) },
    Entry { move: straight((0, 1), (120, 50)) },
    Entry { move: straight((tuba.0, tuba.1), (tuba.0, tuba.1)), section: "tuba" },
  ]
  before = matching.shortest_strides(transition_of(entries, clearance: 3))

  var plan = copy before
  Drill.first_helpful_exchange.answer_next(0)
  expect repair(edit plan) fails FailedCheck.unhelpful_exchange
  expect plan == before
}

test "an exchange that makes a near collision closer is refused, whatever the C module says" {
  // It would turn three near collisions into two, but send the second trumpet through the tuba.
  entries = [
    Entry { move: straight((100, 200), (100, 0)) },
    Entry { move: straight((100, 100), (300, 100)) },
    Entry { move: straight((0, 100), (300, 0)), section: "tuba" },
  ]
  before = matching.shortest_strides(transition_of(entries, clearance: 75))

  var plan = copy before
  Drill.first_helpful_exchange.answer_next(0)
  expect repair(edit plan) fails FailedCheck.closer_near_collision
  expect plan == before
}

test "an exchange that wasn't offered to the C module is refused" {
  var plan = blocked(stride_limit: 130)
  Drill.first_helpful_exchange.answer_next(1)
  expect repair(edit plan) fails FailedCheck.unhelpful_exchange
}

test "a candidate is out of date if either of its players has traded" {
  made = Exchange { first: 1, second: 3 }
  (first, second) = each((1, 2), (0, 1), (3, 4), (2, 3))
  expect share_a_player(Exchange { first, second }, made)
  expect not share_a_player(Exchange { first: 0, second: 2 }, made)
}

fn moves_to(transition: Transition, spot_of: [Size]) -> List<Move> {
  List.filled_by(spot_of.size, player => transition.move(player, spot_of[player]))
}

// Each pair is counted for its later player.
fn count_near_collisions(transition: Transition, spot_of: [Size]) -> Int {
  moves = moves_to(transition, spot_of)
  var count = 0
  for player in 0..moves.size {
    count += gaps_of(moves[..player + 1], player, transition.clearance).size
  }

  count
}

fn traded(spot_of: [Size], exchange: Exchange) -> List<Size> {
  var after = copy spot_of
  after.swap(exchange.first, exchange.second)
  after
}

// The smallest gap, rounded down, of the near collisions that either player is in. It's the
// clearance if they're in none.
fn smallest_gap(transition: Transition, spot_of: [Size], exchange: Exchange) -> Int {
  moves = moves_to(transition, spot_of)
  [exchange.first, exchange.second]
      .flat_map(player => gaps_of(moves, player, transition.clearance))
      .min()
    else transition.clearance
}

// Whether an exchange may send the player this far. These bands march for one count.
fn is_short_enough(transition: Transition, player: Size, spot: Size) -> Bool {
  limits: List<Length?> = [transition.players[player].section.stride_limit, transition.limit]
  limits
    .filter_map(limit => limit)
    .all(limit => transition.squared_span(player, spot) <= limit * limit)
}

// Every exchange that keeps the rules and leaves fewer near collisions, found by trying them all.
fn helpful_exchanges(transition: Transition, spot_of: [Size]) -> List<Exchange> {
  at_first = count_near_collisions(transition, spot_of)
  var helpful = List<Exchange>()
  for second in 0..spot_of.size {
    for first in 0..second {
      exchange = Exchange { first, second }
      after = traded(spot_of, exchange)
      if transition.allows(after)
          and [first, second].all(player => is_short_enough(transition, player, after[player]))
          and count_near_collisions(transition, after) < at_first
          and smallest_gap(transition, after, exchange)
            >= smallest_gap(transition, spot_of, exchange) {
        helpful.push(exchange)
      }
    }
  }

  helpful
}

// How long the exchange would make its section's longest move, or 0 if that wouldn't grow.
fn lengthened_to(transition: Transition, spot_of: [Size], exchange: Exchange) -> Int {
  after = traded(spot_of, exchange)
  var longest_before = 0, longest_after = 0
  for index, player in transition.players {
    if player.section != transition.players[exchange.first].section { continue }
    longest_before = max(longest_before, transition.squared_span(index, spot_of[index]))
    longest_after = max(longest_after, transition.squared_span(index, after[index]))
  }

  if longest_after > longest_before { longest_after } else { 0 }
}

// Whether the exchange that led to `after` kept the rules, and left its two players clear of
// everyone.
fn is_harmless(transition: Transition, after: [Size], exchange: Exchange) -> Bool {
  transition.allows(after)
    and [exchange.first, exchange.second].all(
      player => is_short_enough(transition, player, after[player])
    )
    and smallest_gap(transition, after, exchange) == transition.clearance
}

// Whether the exchange harmlessly shortens a move that's longer than its section needed at the
// start.
fn is_shortening(start: Plan, spot_of: [Size], exchange: Exchange) -> Bool {
  transition = start.transition
  after = traded(spot_of, exchange)
  pair = [exchange.first, exchange.second]
  needed =
    longest_free_squared_span(transition, start.spot_of, transition.players[pair[0]].section.name)
  is_harmless(transition, after, exchange) and pair.any(player => {
    long = transition.squared_span(player, spot_of[player])
    long > needed and pair.all(other => transition.squared_span(other, after[other]) < long)
  })
}

// Each exchange helps, and is as gentle as any that would. Once none helps, there may be a run of
// them that shorten moves. At the end, none of either kind is left.
fn expect_good_repairs(transition: Transition) {
  // The old rule's plans need more repairs, so they're a harder start.
  for start in [matching.shortest_strides(transition), old_rule.nearest_free_spots(transition)] {
    var plan = copy start, spot_of = copy start.spot_of, is_in_run = false
    for exchange in repair(edit plan) {
      helpful = helpful_exchanges(transition, spot_of)
      is_in_run = (is_in_run or helpful.is_empty()) and is_shortening(start, spot_of, exchange)
      if not is_in_run {
        expect helpful.has(exchange)
        expect helpful.map(other => lengthened_to(transition, spot_of, other)).min()
          == lengthened_to(transition, spot_of, exchange)
      }

      spot_of = traded(spot_of, exchange)
    }

    expect plan.spot_of == spot_of and helpful_exchanges(transition, spot_of).is_empty()
    for second in 0..spot_of.size {
      for first in 0..second {
        expect not is_shortening(start, spot_of, Exchange { first, second })
      }
    }
  }
}

test "small bands are repaired by the rules" (seed: u64) { expect_good_repairs(small_band(seed)) }

test "crowded bands are repaired by the rules" {
  for seed in 0..100 { expect_good_repairs(crowded_band(u64(seed))) }
}

test "bands with halfway points are repaired by the rules" {
  for seed in 0..100 { expect_good_repairs(band_with_vias(u64(seed))) }
}

test "marches with a limit of their own are repaired by the rules" {
  for seed in 0..100 {
    expect_good_repairs(with_limit(crowded_band(u64(seed)), u64(seed)))
  }
}

// Whatever the repairs did, no section is left with a long stride for nothing.
fn expect_no_needless_stride(transition: Transition) {
  var plan = matching.shortest_strides(transition)
  _ = repair(edit plan)
  for second in 0..plan.spot_of.size {
    for first in 0..second {
      after = traded(plan.spot_of, Exchange { first, second })
      if not is_harmless(transition, after, Exchange { first, second }) { continue }
      section = transition.players[first].section.name
      expect longest_free_squared_span(transition, after, section)
        >= longest_free_squared_span(transition, plan.spot_of, section)
    }
  }
}

test "no harmless exchange would shorten a small band's longest strides" (seed: u64) {
  expect_no_needless_stride(small_band(seed))
}

test "no harmless exchange would shorten a crowded band's longest strides" {
  for seed in 0..300 { expect_no_needless_stride(crowded_band(u64(seed))) }
}
