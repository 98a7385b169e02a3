// These tests call the real C code.
import ./geometry { max_length }
import ./samples { SmallMove, bent, point, straight }

test "a stride is the distance over the counts, rounded up" {
  moves = [straight((0, 0), (3000, 4000)), straight((0, 0), (5000, 1)), straight((7, 7), (7, 7))]
  expect Drill.strides(moves, 8) == [625, 626, 0]
}

test "a bent stride is the longer leg over half the counts, rounded up" {
  moves = [
    bent((0, 0), (2100, 2800), (2100, 2800)),
    bent((0, 0), (1, 0), (3501, 1)),
    bent((7, 7), (7, 7), (7, 7)),
  ]
  expect Drill.strides(moves, 7) == [1000, 1001, 0]

  far = max_length
  expect Drill.strides([bent((-far, -far), (far, far), (-far, -far))], 1) == [565_685_425]
}

test "the table of distances has a row for each start" {
  expect Drill.squared_distances([point(0, 0), point(1, 0)], [point(3, 4), point(1, 0)])
    == [25, 1, 20, 0]
}

test "two players whose paths cross at the same moment collide" {
  moves = [straight((0, 0), (8000, 8000)), straight((0, 2000), (8000, 2000))]
  expect Drill.near_collisions(moves, 500, 16)
    == [NearCollision { first: 0, second: 1, gap: 0, tenths_of_counts: 40 }]
}

test "two players whose paths cross at different moments don't" {
  moves = [straight((0, 0), (8000, 0)), straight((7000, -1000), (7000, 7000))]
  expect Drill.near_collisions(moves, 500, 16).is_empty()
}

test "passing at exactly the clearance is allowed" {
  moves = [straight((0, 0), (8000, 0)), straight((8000, 500), (0, 500))]
  expect Drill.near_collisions(moves, 500, 8).is_empty()
  expect Drill.near_collisions(moves, 501, 8)
    == [NearCollision { first: 0, second: 1, gap: 500, tenths_of_counts: 40 }]
}

test "standing too close at the start or the end counts" {
  moves = [straight((0, 0), (0, 0)), straight((300, 0), (9000, 0)), straight((-9000, 0), (-400, 0))]
  expect Drill.near_collisions(moves, 500, 8) == [
    NearCollision { first: 0, second: 1, gap: 300, tenths_of_counts: 0 },
    NearCollision { first: 0, second: 2, gap: 400, tenths_of_counts: 80 },
  ]
}

test "the longest possible moves don't overflow" {
  far = max_length
  moves = [straight((-far, -far), (far, far)), straight((far, far), (-far, -far))]
  expect Drill.strides(moves, 1) == [282_842_713, 282_842_713]
  expect Drill.near_collisions(moves, far, 2)
    == [NearCollision { first: 0, second: 1, gap: 0, tenths_of_counts: 10 }]
}

test "near collisions follow a bent path" {
  standing = [straight((2000, 0), (2000, 0)), straight((1000, 2000), (1000, 2000))]
  expect Drill.near_collisions([bent((0, 0), (2000, 4000), (4000, 0))] + standing, 500, 8)
    == [NearCollision { first: 0, second: 2, gap: 0, tenths_of_counts: 20 }]
}

test "a pair who meet in both halves are listed once, when they're first at their closest" {
  there_and_back = bent((0, 0), (2000, 0), (0, 0))
  expect Drill.near_collisions([there_and_back, straight((1500, 500), (1500, 500))], 750, 8)
    == [NearCollision { first: 0, second: 1, gap: 500, tenths_of_counts: 30 }]

  // Both of these gaps round down to 500, but the second is smaller.
  expect Drill.near_collisions([there_and_back, straight((1500, 501), (1500, 500))], 750, 8)
    == [NearCollision { first: 0, second: 1, gap: 500, tenths_of_counts: 50 }]
}

test "a straight move's halfway point isn't rounded" {
  side = each(1, -1)
  moves = [straight((0, 0), (side, 0)), bent((9000, 0), (501, 0), (9000, 0))]
  gap = if side == 1 { 500 } else { 501 }
  expect Drill.near_collisions(moves, gap, 7).is_empty()
  expect Drill.near_collisions(moves, gap + 1, 7)
    == [NearCollision { first: 0, second: 1, gap, tenths_of_counts: 35 }]
}

// Of the near collisions that the first or the last player is in.
fn smallest_gap(collisions: [NearCollision], last: Size) -> Int? {
  collisions
    .filter(collision => collision.first == 0 or collision.second == last)
    .map(collision => Int(collision.gap))
    .min()
}

test "whether an exchange helps agrees with measuring again" (
  a: SmallMove,
  b: SmallMove,
  others: List<SmallMove>,
) {
  before = [a.full()] + others.map(move => move.full()) + [b.full()]
  last = before.size - 1
  var after = copy before
  after[0].to = before[last].to
  after[last].to = before[0].to
  old_collisions = Drill.near_collisions(before, 2, 1)
  new_collisions = Drill.near_collisions(after, 2, 1)
  helps = new_collisions.size < old_collisions.size
    and (smallest_gap(new_collisions, last) else 2) >= (smallest_gap(old_collisions, last) else 2)
  found = Drill.first_helpful_exchange(before, [Exchange { first: 0, second: last }], 2)
  expect found == if helps { 0 } else { none }
}

test "the old rule leaves the last player a sprint" {
  starts = [point(20, 0), point(10, 0), point(0, 0)]
  spots = [point(10, 0), point(20, 0), point(30, 0)]
  expect Drill.nearest_free_spots(starts, spots) == [1, 0, 2]
}

test "empty lists have empty answers" {
  expect Drill.strides([], 1).is_empty() and Drill.near_collisions([], 1, 1).is_empty()
  expect Drill.squared_distances([], []).is_empty() and Drill.nearest_free_spots([], []).is_empty()
}
