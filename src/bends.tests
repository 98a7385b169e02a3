import ./geometry { max_length }
import ./matching
import ./samples {
  Entry, band_with_vias, bent, crowded_band, gaps_of, point, small_band, straight, transition_of,
  with_limit,
}

// The halfway point that each of these pinned moves has after the search.
fn vias_for(
  moves: [Move],
  stride_limit: Length,
  clearance: Length,
  limit: Length? = none,
) -> List<Point?> {
  entries = moves.map(move => Entry { move, is_pinned: true })
  plan = matching.shortest_strides(Transition {
    ..transition_of(entries, stride_limit, clearance),
    limit,
  })

  bent_moves(plan, find_bends(plan)).map(move => move.via)
}

// The first player stands in the way of the second.
fn blocked() -> List<Move> { [straight((40, 0), (40, 0)), straight((0, 0), (80, 0))] }

test "a bend may take a player to exactly their limit, and no further" {
  expect vias_for(blocked(), stride_limit: 100, clearance: 20) == [none, point(40, -30)]
  expect vias_for(blocked(), stride_limit: 99, clearance: 20) == [none, none]
}

test "a bend keeps to the lower of the march's limit and the instrument's" {
  expect vias_for(blocked(), stride_limit: 200, clearance: 20, limit: 100) == [none, point(40, -30)]
  expect vias_for(blocked(), stride_limit: 200, clearance: 20, limit: 99) == [none, none]
  expect vias_for(blocked(), stride_limit: 100, clearance: 20, limit: 200) == [none, point(40, -30)]
  expect vias_for(blocked(), stride_limit: 99, clearance: 20, limit: 200) == [none, none]
}

test "a step is rounded up" {
  expect vias_for(blocked(), stride_limit: 100, clearance: 19) == [none, point(40, -30)]
}

test "a negative midpoint is rounded down, and not toward zero" {
  moves = [straight((-40, 0), (-40, 0)), straight((0, 0), (-81, 0))]
  expect vias_for(moves, stride_limit: 200, clearance: 20) == [none, point(-41, -30)]
}

test "a point outside the chart's range is skipped" {
  edge = -max_length
  moves = [straight((40, edge), (40, edge)), straight((0, edge), (80, edge))]
  expect vias_for(moves, stride_limit: 100, clearance: 20) == [none, point(40, edge + 30)]
}

test "the search goes eight steps, and no further" {
  // A wall of players stands across the path, and reaches this far to each side.
  reach = each(60, 61)
  wall = [-reach, -40, -20, 0, 20, 40, reach].map(y => straight((1000, y), (1000, y)))
  moves = [straight((0, 0), (2000, 0))] + wall
  via = vias_for(moves, stride_limit: 5000, clearance: 19)[0]
  expect via == if reach == 60 { point(1000, -80) } else { none }
}

test "a halfway point from the chart is kept, and the other player is bent" {
  moves = [bent((40, 1), (40, 0), (40, -1)), straight((0, 0), (80, 0))]
  expect vias_for(moves, stride_limit: 100, clearance: 20) == [point(40, 0), point(40, -30)]
}

// The rule for one player, by ranking every point. These bands are far from the edge of the range,
// have no negative coordinates, and march for one count.
fn model_via(moves: [Move], player: Size, limit: Int, clearance: Length) -> Point? {
  Move { from, to, via } = moves[player]
  before = gaps_of(moves, player, clearance)
  if before.is_empty() or via is not none or from == to { return none }

  step = (clearance + 1) / 2
  var allowed = List<(Int, Int, Int, Int)>(), tried = copy moves
  for across in -8..=8 {
    for up in -8..=8 {
      x = (from.x + to.x) / 2 + across * step
      y = (from.y + to.y) / 2 + up * step
      leg = max((x - from.x).pow(2) + (y - from.y).pow(2), (x - to.x).pow(2) + (y - to.y).pow(2))
      if 4 * leg > limit * limit { continue }
      tried[player].via = point(x, y)
      after = gaps_of(tried, player, clearance)
      if after.size < before.size and after.all(gap => before.any(earlier => earlier <= gap)) {
        allowed.push((after.size, leg, x, y))
      }
    }
  }

  allowed.min().map(best => point(best.2, best.3))
}

// Returns how many rounds bent someone.
fn expect_model_agrees(transition: Transition) -> Int {
  plan = matching.shortest_strides(transition)
  var moves = plan.moves(), rounds = List<List<Size>>()
  loop {
    var round = List<Size>()
    for index, player in transition.players {
      limit = min(player.section.stride_limit, transition.limit else max_length)
      moves[index].via = model_via(moves, index, limit, transition.clearance) else continue
      round.push(index)
    }

    if round.is_empty() { break }
    rounds.push(round)
  }

  bends = find_bends(plan)
  expect bends.map(bend => bend.player) == rounds.flat_map(round => round)
  expect bent_moves(plan, bends) == moves
  rounds.size
}

test "small bands are bent by the rules" (seed: u64) { _ = expect_model_agrees(small_band(seed)) }

test "crowded bands are bent by the rules, and some need another round" {
  var most_rounds = 0
  for seed in 0..40 {
    for band in [crowded_band(u64(seed)), band_with_vias(u64(seed))] {
      most_rounds = max(most_rounds, expect_model_agrees(band))
    }
  }

  expect most_rounds > 1
}

test "marches with a limit of their own are bent by the rules" {
  for seed in 0..40 {
    _ = expect_model_agrees(with_limit(band_with_vias(u64(seed)), u64(seed)))
  }
}
