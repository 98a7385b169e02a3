// Why it's enough to look at one moment in each half of a march.
part of geometry

// The square of the gap at that moment of the half, multiplied by the square of `whole`.
spec fn Half.squared_gap_at(self, now: Instant) -> Int {
  x = @x * (now.whole - now.elapsed) + @end_x * now.elapsed
  y = @y * (now.whole - now.elapsed) + @end_y * now.elapsed
  x * x + y * y
}

spec fn Half.is_within_at(self, distance: Int, now: Instant) -> Bool {
  is_during_move(now) and @squared_gap_at(now) < distance * distance * now.whole * now.whole
}

spec fn Half.is_ever_within(self, distance: Int) -> Bool {
  any now: Instant { @is_within_at(distance, now) }
}

spec fn Approach.moment(self) -> Instant { Instant { elapsed: @elapsed, whole: @whole } }

// Whether the approach is closer than the gap at another moment, or just as close and no later.
spec fn Approach.beats(self, other_gap: Int, other: Instant) -> Bool {
  gap = @squared_gap * other.whole * other.whole
  gap < other_gap * @whole
    or (gap == other_gap * @whole and @elapsed * other.whole <= other.elapsed * @whole)
}

spec fn Half.is_closest(self, approach: Approach) -> Bool {
  is_during_move(approach.moment())
    and @squared_gap_at(approach.moment()) == approach.squared_gap * approach.whole
    and every other: Instant {
      if is_during_move(other) { approach.beats(@squared_gap_at(other), other) }
    }
}

// The parabola that `Half.closest` describes, at t = elapsed / whole, times whole * whole.
spec fn parabola(room: Int, closing: Int, drift: Int, elapsed: Int, whole: Int) -> Int {
  room * whole * whole - 2 * closing * elapsed * whole + drift * elapsed * elapsed
}

spec fn lowest_point(closing: Int, drift: Int) -> Instant {
  if closing <= 0 { return Instant { elapsed: 0, whole: 1 } }
  if closing >= drift { return Instant { elapsed: 1, whole: 1 } }
  Instant { elapsed: closing, whole: drift }
}

proof fn lowest_point_comes_first(start: Int, closing: Int, drift: Int, elapsed: Int, whole: Int) {
  require drift >= 0, whole > 0, 0 <= elapsed <= whole

  spec now = lowest_point(closing, drift)
  spec lowest = parabola(start, closing, drift, now.elapsed, now.whole) * whole * whole
  spec other = parabola(start, closing, drift, elapsed, whole) * now.whole * now.whole
  claim lowest < other or (lowest == other and now.elapsed * whole <= elapsed * now.whole)

  // In each case the difference is a product, whose factors aren't negative.
  if closing <= 0 {
    prove other - lowest == elapsed * (drift * elapsed - 2 * closing * whole)
    prove drift * elapsed - 2 * closing * whole >= 0
  } else if closing >= drift {
    prove other - lowest == (whole - elapsed) * (2 * closing * whole - drift * (whole + elapsed))
    prove if elapsed < whole { 2 * closing * whole - drift * (whole + elapsed) > 0 }
  } else {
    spec offset = drift * elapsed - closing * whole
    prove other - lowest == drift * (offset * offset)
    prove if offset != 0 { drift * (offset * offset) > 0 }
  }
}
