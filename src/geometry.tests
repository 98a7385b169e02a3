import ./drill { Drill }
import ./samples { SmallMove, march }

test "a stride of exactly the limit fits" {
  expect march((0, 0), (3000, 4000)).fits(625, 8)
  expect not march((0, 0), (5000, 1)).fits(625, 8)
}

test "players who swap places within one count pass too close" {
  expect pass_too_close(march((0, 0), (900, 0)), march((900, 0), (0, 0)), 1)
}

test "players who march side by side at the clearance don't" {
  expect not pass_too_close(march((0, 0), (900, 0)), march((0, 500), (900, 500)), 500)
}

fn expect_c_agrees(a: Move, b: Move, limit: Length, counts: Counts) {
  expect Drill.squared_distances([a.from], [a.to]) == [a.squared_length()]
  expect a.fits(limit, counts) == (Drill.strides([a], counts)[0] <= limit)
  expect a.has_stride(Drill.strides([a], counts)[0], counts)

  passes = Drill.close_passes([a, b], limit, counts)
  expect passes.is_empty() != pass_too_close(a, b, limit)
  for pass in passes {
    expect not pass_too_close(a, b, pass.gap) and pass_too_close(a, b, pass.gap + 1)
  }
}

test "the C module measures the same at any size" (
  a: Move,
  b: Move,
  limit: Length,
  counts: Counts,
) {
  expect_c_agrees(a, b, limit, counts)
}

test "the C module breaks ties the same way" (a: SmallMove, b: SmallMove) {
  for limit in 0..6 { expect_c_agrees(a.full(), b.full(), limit, 2) }
}
