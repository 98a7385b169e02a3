import ./drill { Drill }
import ./samples { SmallMove, bent, straight }

test "a stride of exactly the limit fits" {
  expect straight((0, 0), (3000, 4000)).fits(625, 8)
  expect not straight((0, 0), (5000, 1)).fits(625, 8)
}

test "the limit applies to each leg of a bent move" {
  expect bent((0, 0), (2100, 2800), (0, 0)).fits(1000, 7)
  expect not bent((0, 0), (3500, 1), (3500, 1)).fits(1000, 7)
  expect not bent((0, 0), (0, 0), (3500, 1)).fits(1000, 7)
}

test "players who swap places within one count pass too close" {
  expect pass_too_close(straight((0, 0), (900, 0)), straight((900, 0), (0, 0)), 1)
}

test "players who march side by side at the clearance don't" {
  expect not pass_too_close(straight((0, 0), (900, 0)), straight((0, 500), (900, 500)), 500)
}

// The tenths that are accepted for a march of one count, past someone who stands at this x.
fn accepted_tenths(x: Coordinate) -> List<Int> {
  List
    .filled_by(12, tenths => tenths)
    .filter(
      tenths => are_closest_at(straight((0, 0), (10_000, 0)), straight((x, 1), (x, 1)), tenths, 1)
    )
}

test accepted_tenths {
  -5     => [0]
  2498   => [2]
  2500   => [2, 3]
  2502   => [3]
  20_000 => [10]
}

test "players who keep the same gap are closest at the start" {
  (a, b) = (straight((0, 0), (900, 0)), straight((0, 5), (900, 5)))
  expect are_closest_at(a, b, 0, 8) and not are_closest_at(a, b, 80, 8)
}

fn expect_c_agrees(a: Move, b: Move, limit: Length, counts: Counts) {
  expect Drill.squared_distances([a.from], [a.to]) == [a.from.squared_distance(a.to)]
  expect a.fits(limit, counts) == (Drill.strides([a], counts)[0] <= limit)
  expect a.has_stride(Drill.strides([a], counts)[0], counts)

  collisions = Drill.near_collisions([a, b], limit, counts)
  expect collisions.is_empty() != pass_too_close(a, b, limit)
  for collision in collisions {
    expect not pass_too_close(a, b, collision.gap) and pass_too_close(a, b, collision.gap + 1)
    expect are_closest_at(a, b, collision.tenths_of_counts, counts)
  }
}

test "the C module measures the same at any size" (
  a: Move,
  b: Move,
  limit: Length,
  counts: Counts,
) {
  expect_c_agrees(a, b, limit, counts)
}

test "the C module breaks ties the same way" (a: SmallMove, b: SmallMove) {
  for limit in 0..6 { expect_c_agrees(a.full(), b.full(), limit, 2) }
}

test "the longest possible bent moves don't overflow" {
  far = max_length
  a = bent((-far, -far), (far, far), (-far, each(-far, 1 - far, 0)))
  b = bent((far, each(far, far - 1, 0)), (-far, -far), (far, far))
  expect pass_too_close(a, b, far)
  expect_c_agrees(a, b, far, max_counts)
}

test "a halfway point in the middle of a path changes nothing" (a: SmallMove, b: SmallMove) {
  direct = straight((2 * a.from.0, 2 * a.from.1), (2 * a.to.0, 2 * a.to.1))
  through_middle = Move { ..direct, via: Point { x: a.from.0 + a.to.0, y: a.from.1 + a.to.1 } }
  expect Drill.strides([through_middle], 3) == Drill.strides([direct], 3)

  collision = Drill.near_collisions([through_middle, b.full()], 20, 101)[0]
  expect Drill.near_collisions([direct, b.full()], 20, 101)[0].gap == collision.gap
  expect are_closest_at(direct, b.full(), collision.tenths_of_counts, 101)
}
