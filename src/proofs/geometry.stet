// Why `pass_too_close` only has to look at one moment of a move, and why that's the moment
// that `closest_moment` returns.
part of geometry

// The parabola that `pass_too_close` describes, at t = elapsed / whole, times whole * whole.
spec fn parabola(room: Int, closing: Int, drift: Int, elapsed: Int, whole: Int) -> Int {
  room * whole * whole - 2 * closing * elapsed * whole + drift * elapsed * elapsed
}

spec fn dips_below_zero(room: Int, closing: Int, drift: Int) -> Bool {
  if closing <= 0 { return room < 0 }
  if closing >= drift { return room - 2 * closing + drift < 0 }
  room * drift < closing * closing
}

proof fn no_other_moment_is_lower(room: Int, closing: Int, drift: Int, elapsed: Int, whole: Int) {
  require drift >= 0, 0 <= elapsed <= whole, not dips_below_zero(room, closing, drift)
  claim parabola(room, closing, drift, elapsed, whole) >= 0

  // When the lowest point is in between, completing the square leaves two terms that aren't
  // negative.
  if 0 < closing < drift {
    spec offset = drift * elapsed - closing * whole
    prove drift * parabola(room, closing, drift, elapsed, whole)
      == (room * drift - closing * closing) * whole * whole + offset * offset
    prove (room * drift - closing * closing) * whole * whole >= 0 and offset * offset >= 0
  }
}

proof fn lowest_point_is_below_zero(room: Int, closing: Int, drift: Int) {
  require drift > 0, room * drift < closing * closing
  claim parabola(room, closing, drift, closing, drift) < 0
}

proof fn gap_is_a_parabola(
  a: Move,
  b: Move,
  clearance: Int,
  x: Int,
  y: Int,
  drift_x: Int,
  drift_y: Int,
  now: Instant,
) {
  require x == a.from.x - b.from.x, drift_x == a.to.x - b.to.x - x
  require y == a.from.y - b.from.y, drift_y == a.to.y - b.to.y - y

  spec room = x * x + y * y - clearance * clearance
  spec closing = -(x * drift_x + y * drift_y)
  spec drift = drift_x * drift_x + drift_y * drift_y
  claim are_close_at(a, b, clearance, now)
    == (0 <= now.elapsed <= now.whole
      and parabola(room, closing, drift, now.elapsed, now.whole) < 0)
}

proof fn closest_moment_decides(
  a: Move,
  b: Move,
  clearance: Int,
  x: Int,
  y: Int,
  drift_x: Int,
  drift_y: Int,
) {
  require x == a.from.x - b.from.x, drift_x == a.to.x - b.to.x - x
  require y == a.from.y - b.from.y, drift_y == a.to.y - b.to.y - y

  spec room = x * x + y * y - clearance * clearance
  spec closing = -(x * drift_x + y * drift_y)
  spec drift = drift_x * drift_x + drift_y * drift_y
  claim are_ever_close(a, b, clearance) == dips_below_zero(room, closing, drift)

  if dips_below_zero(room, closing, drift) {
    if closing <= 0 {
      prove are_close_at(a, b, clearance, Instant { elapsed: 0, whole: 1 })
    } else if closing >= drift {
      prove are_close_at(a, b, clearance, Instant { elapsed: 1, whole: 1 })
    } else {
      lowest_point_is_below_zero(room, closing, drift)
      gap_is_a_parabola(a, b, clearance, x, y, drift_x, drift_y, Instant {
        elapsed: closing,
        whole: drift,
      })
    }
  } else {
    prove every now: Instant { not are_close_at(a, b, clearance, now) } by {
      if 0 <= now.elapsed <= now.whole {
        no_other_moment_is_lower(room, closing, drift, now.elapsed, now.whole)
      }
    }
  }
}

spec fn lowest_point(closing: Int, drift: Int) -> Instant {
  if closing <= 0 { return Instant { elapsed: 0, whole: 1 } }
  if closing >= drift { return Instant { elapsed: 1, whole: 1 } }
  Instant { elapsed: closing, whole: drift }
}

proof fn lowest_point_comes_first(start: Int, closing: Int, drift: Int, elapsed: Int, whole: Int) {
  require drift >= 0, whole > 0, 0 <= elapsed <= whole

  spec now = lowest_point(closing, drift)
  spec lowest = parabola(start, closing, drift, now.elapsed, now.whole) * whole * whole
  spec other = parabola(start, closing, drift, elapsed, whole) * now.whole * now.whole
  claim lowest < other or (lowest == other and now.elapsed * whole <= elapsed * now.whole)

  // In each case the difference is a product, whose factors aren't negative.
  if closing <= 0 {
    prove other - lowest == elapsed * (drift * elapsed - 2 * closing * whole)
    prove drift * elapsed - 2 * closing * whole >= 0
  } else if closing >= drift {
    prove other - lowest == (whole - elapsed) * (2 * closing * whole - drift * (whole + elapsed))
    prove if elapsed < whole { 2 * closing * whole - drift * (whole + elapsed) > 0 }
  } else {
    spec offset = drift * elapsed - closing * whole
    prove other - lowest == drift * (offset * offset)
    prove if offset != 0 { drift * (offset * offset) > 0 }
  }
}

proof fn lowest_point_is_closest(a: Move, b: Move, x: Int, y: Int, drift_x: Int, drift_y: Int) {
  require x == a.from.x - b.from.x, drift_x == a.to.x - b.to.x - x
  require y == a.from.y - b.from.y, drift_y == a.to.y - b.to.y - y

  spec start = x * x + y * y
  spec closing = -(x * drift_x + y * drift_y)
  spec drift = drift_x * drift_x + drift_y * drift_y
  spec now = lowest_point(closing, drift)
  claim is_first_closest(a, b, now)

  prove every other: Instant {
    if is_during_move(other) { beats(a, b, now, other) }
  } by {
    prove squared_gap_at(a, b, now) == parabola(start, closing, drift, now.elapsed, now.whole)
    lowest_point_comes_first(start, closing, drift, other.elapsed, other.whole)
  }
}
