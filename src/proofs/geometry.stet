// Why it's enough to look at one moment in each half of a march.
part of geometry

// The square of the gap at that moment of the half, multiplied by the square of `whole`.
spec fn Half.squared_gap_at(self, now: Instant) -> Int {
  x = @x * (now.whole - now.elapsed) + @end_x * now.elapsed
  y = @y * (now.whole - now.elapsed) + @end_y * now.elapsed
  x * x + y * y
}

spec fn Half.is_within_at(self, distance: Int, now: Instant) -> Bool {
  is_during_move(now) and @squared_gap_at(now) < distance * distance * now.whole * now.whole
}

spec fn Half.is_ever_within(self, distance: Int) -> Bool {
  any now: Instant { @is_within_at(distance, now) }
}

spec fn Approach.moment(self) -> Instant { Instant { elapsed: @elapsed, whole: @whole } }

// Whether a squared gap of `lowest / now.whole` is smaller than the one at another moment, or just
// as small and no later.
spec fn comes_first(lowest: Int, now: Instant, other_gap: Int, other: Instant) -> Bool {
  gap = lowest * other.whole * other.whole
  gap < other_gap * now.whole
    or (gap == other_gap * now.whole and now.elapsed * other.whole <= other.elapsed * now.whole)
}

spec fn Half.is_closest(self, lowest: Int, now: Instant) -> Bool {
  is_during_move(now)
    and lowest >= 0
    and @squared_gap_at(now) == lowest * now.whole
    and every other: Instant {
      if is_during_move(other) { comes_first(lowest, now, @squared_gap_at(other), other) }
    }
}

// The parabola that `Half.closest` describes, at t = elapsed / whole, times whole * whole.
spec fn parabola(start: Int, closing: Int, drift: Int, elapsed: Int, whole: Int) -> Int {
  start * whole * whole - 2 * closing * elapsed * whole + drift * elapsed * elapsed
}

spec fn lowest_point(closing: Int, drift: Int) -> Instant {
  if closing <= 0 { return Instant { elapsed: 0, whole: 1 } }
  if closing >= drift { return Instant { elapsed: 1, whole: 1 } }
  Instant { elapsed: closing, whole: drift }
}

spec fn lowest_value(start: Int, closing: Int, drift: Int) -> Int {
  if closing <= 0 { return start }
  if closing >= drift { return start - 2 * closing + drift }
  start * drift - closing * closing
}

proof fn lowest_point_comes_first(start: Int, closing: Int, drift: Int, moment: Instant) {
  require drift >= 0, is_during_move(moment)

  spec now = lowest_point(closing, drift)
  spec elapsed = moment.elapsed
  spec whole = moment.whole
  spec gap = parabola(start, closing, drift, elapsed, whole)
  claim comes_first(lowest_value(start, closing, drift), now, gap, moment)

  // In each case the difference is a product, whose factors aren't negative.
  spec rise = gap * now.whole - lowest_value(start, closing, drift) * whole * whole
  if closing <= 0 {
    prove rise == elapsed * (drift * elapsed - 2 * closing * whole)
  } else if closing >= drift {
    prove rise == (whole - elapsed) * (2 * closing * whole - drift * (whole + elapsed))
    prove if elapsed < whole { 2 * closing * whole - drift * (whole + elapsed) > 0 }
  } else {
    spec offset = drift * elapsed - closing * whole
    prove rise == offset * offset
    prove if offset != 0 { offset * offset > 0 }
  }
}

proof fn lowest_point_is_closest(half: Half, start: Int, closing: Int, drift: Int) {
  spec drift_x = half.end_x - half.x
  spec drift_y = half.end_y - half.y

  require start == half.x * half.x + half.y * half.y
  require closing == -(half.x * drift_x + half.y * drift_y)
  require drift == drift_x * drift_x + drift_y * drift_y

  spec lowest = lowest_value(start, closing, drift)
  spec now = lowest_point(closing, drift)
  claim half.is_closest(lowest, now)

  prove half.squared_gap_at(now) == parabola(start, closing, drift, now.elapsed, now.whole)
  prove half.squared_gap_at(now) == lowest * now.whole
  prove half.squared_gap_at(now) >= 0
  prove every other: Instant {
    if is_during_move(other) { comes_first(lowest, now, half.squared_gap_at(other), other) }
  } by {
    lowest_point_comes_first(start, closing, drift, other)
  }
}

// If a / b <= c / d < e, then a / b < e.
proof fn less_through(a: Int, b: Int, c: Int, d: Int, e: Int) {
  require b > 0, d > 0, a * d <= c * b, c < e * d
  claim a < e * b
}

proof fn closest_moment_decides(half: Half, closest: Approach, distance: Int) {
  require half.is_closest(closest.squared_gap, closest.moment())
  claim half.is_ever_within(distance) == (closest.squared_gap < distance * distance * closest.whole)

  if closest.squared_gap >= distance * distance * closest.whole {
    prove every now: Instant { not half.is_within_at(distance, now) } by {
      if half.is_within_at(distance, now) {
        spec gap = half.squared_gap_at(now)
        less_through(
          closest.squared_gap,
          closest.whole,
          gap,
          now.whole * now.whole,
          distance * distance,
        )
      }
    }
  }
}

proof fn squares_grow(low: Int, high: Int) {
  require 0 <= low <= high
  claim low * low <= high * high
}

proof fn axis_stays_clear(start: Int, end: Int, distance: Int, now: Instant) {
  require is_during_move(now), distance >= 0, max(min(start, end), -max(start, end)) >= distance

  spec offset = start * (now.whole - now.elapsed) + end * now.elapsed
  claim offset * offset >= distance * distance * now.whole * now.whole

  spec least = distance * now.whole
  squares_grow(least, max(offset, -offset))
}

proof fn one_axis_is_enough(half: Half, distance: Doubled) {
  require distance >= 0

  spec is_clear =
    stays_clear(half.x, half.end_x, distance) or stays_clear(half.y, half.end_y, distance)
  claim if is_clear { not half.is_ever_within(distance) }

  if is_clear {
    prove every now: Instant { not half.is_within_at(distance, now) } by {
      if is_during_move(now) {
        if stays_clear(half.x, half.end_x, distance) {
          axis_stays_clear(half.x, half.end_x, distance, now)
        } else {
          axis_stays_clear(half.y, half.end_y, distance, now)
        }
      }
    }
  }
}

spec fn are_halves(a: Move, b: Move, first: Half, second: Half) -> Bool {
  first.x == 2 * (a.from.x - b.from.x)
    and first.y == 2 * (a.from.y - b.from.y)
    and first.end_x == a.doubled_halfway().0 - b.doubled_halfway().0
    and first.end_y == a.doubled_halfway().1 - b.doubled_halfway().1
    and second.x == first.end_x
    and second.y == first.end_y
    and second.end_x == 2 * (a.to.x - b.to.x)
    and second.end_y == 2 * (a.to.y - b.to.y)
}

// The same moment of a march, as a moment of its first or its second half, and the other way round.
spec fn in_first(now: Instant) -> Instant { Instant { elapsed: 2 * now.elapsed, whole: now.whole } }

spec fn in_second(now: Instant) -> Instant {
  Instant { elapsed: 2 * now.elapsed - now.whole, whole: now.whole }
}

spec fn from_first(now: Instant) -> Instant {
  Instant { elapsed: now.elapsed, whole: 2 * now.whole }
}

spec fn from_second(now: Instant) -> Instant {
  Instant { elapsed: now.whole + now.elapsed, whole: 2 * now.whole }
}

proof fn position_in_halves(move: Move, now: Instant) {
  spec x = move.doubled_halfway().0
  spec y = move.doubled_halfway().1
  spec t = now.elapsed
  spec w = now.whole
  claim if 2 * t <= w {
    2 * position(move, now).0 == 2 * move.from.x * (w - 2 * t) + x * 2 * t
      and 2 * position(move, now).1 == 2 * move.from.y * (w - 2 * t) + y * 2 * t
  }

  claim if 2 * t >= w {
    2 * position(move, now).0 == x * (2 * w - 2 * t) + 2 * move.to.x * (2 * t - w)
      and 2 * position(move, now).1 == y * (2 * w - 2 * t) + 2 * move.to.y * (2 * t - w)
  }
}

proof fn gap_in_halves(a: Move, b: Move, first: Half, second: Half, now: Instant) {
  require are_halves(a, b, first, second)

  spec gap = 4 * squared_gap_at(a, b, now)
  claim if 2 * now.elapsed <= now.whole { gap == first.squared_gap_at(in_first(now)) }
  claim if 2 * now.elapsed >= now.whole { gap == second.squared_gap_at(in_second(now)) }

  position_in_halves(a, now)
  position_in_halves(b, now)
}

proof fn gap_from_halves(a: Move, b: Move, first: Half, second: Half, now: Instant) {
  require are_halves(a, b, first, second), is_during_move(now)
  claim squared_gap_at(a, b, from_first(now)) == first.squared_gap_at(now)
  claim squared_gap_at(a, b, from_second(now)) == second.squared_gap_at(now)

  gap_in_halves(a, b, first, second, from_first(now))
  gap_in_halves(a, b, first, second, from_second(now))
}

proof fn halves_decide(a: Move, b: Move, first: Half, second: Half, clearance: Int) {
  require are_halves(a, b, first, second)

  spec in_a_half = first.is_ever_within(2 * clearance) or second.is_ever_within(2 * clearance)
  claim are_ever_close(a, b, clearance) == in_a_half

  prove every now: Instant {
    if are_close_at(a, b, clearance, now) { in_a_half }
  } by {
    if are_close_at(a, b, clearance, now) { gap_in_halves(a, b, first, second, now) }
  }

  prove every now: Instant {
    if first.is_within_at(2 * clearance, now) or second.is_within_at(2 * clearance, now) {
      are_ever_close(a, b, clearance)
    }
  } by {
    if first.is_within_at(2 * clearance, now) or second.is_within_at(2 * clearance, now) {
      gap_from_halves(a, b, first, second, now)
      prove are_close_at(a, b, clearance, from_first(now))
        or are_close_at(a, b, clearance, from_second(now))
    }
  }
}

proof fn fractions_compare(a: Int, b: Int, c: Int, d: Int) {
  require a >= 0, b > 0, c >= 0, d > 0
  claim (a * d < c * b) == (a / b < c / d or (a / b == c / d and (a % b) * d < (c % d) * b))

  // A difference between the whole parts outweighs any between the remainders.
  prove c * b - a * d == (c / d - a / b) * (b * d) + (c % d) * b - (a % b) * d
}

// If a / b <= c / d <= e / f, then a / b <= e / f, and they're only equal if all three are.
proof fn fractions_chain(a: Int, b: Int, c: Int, d: Int, e: Int, f: Int) {
  require b > 0, d > 0, f > 0, a * d <= c * b, c * f <= e * d
  claim a * f <= e * b
  claim if a * d < c * b { a * f < e * b }
}

// `comes_first` compares the same things as `beats`, but with the factor that they share left out.
proof fn first_moment_beats(a: Move, b: Move, lowest: Int, now: Instant, other: Instant) {
  require is_during_move(now), 2 * squared_gap_at(a, b, now) == lowest * now.whole
  require comes_first(lowest, now, 2 * squared_gap_at(a, b, other), other)
  claim beats(a, b, now, other)

  spec gap = squared_gap_at(a, b, now)
  spec other_gap = squared_gap_at(a, b, other)
  prove 2 * (other_gap * now.whole * now.whole - gap * other.whole * other.whole)
    == now.whole * (2 * other_gap * now.whole - lowest * other.whole * other.whole)
}

proof fn closer_half_is_closest(
  a: Move,
  b: Move,
  first: Half,
  second: Half,
  early: Approach,
  late: Approach,
) {
  require are_halves(a, b, first, second)
  require first.is_closest(early.squared_gap, early.moment())
  require second.is_closest(late.squared_gap, late.moment())

  spec is_late = late.squared_gap * early.whole < early.squared_gap * late.whole
  spec now = if is_late { from_second(late.moment()) } else { from_first(early.moment()) }
  claim is_first_closest(a, b, now)

  spec lowest = if is_late { late.squared_gap } else { early.squared_gap }
  gap_from_halves(a, b, first, second, early.moment())
  gap_from_halves(a, b, first, second, late.moment())
  prove every other: Instant {
    if is_during_move(other) { beats(a, b, now, other) }
  } by {
    gap_in_halves(a, b, first, second, other)
    spec gap = squared_gap_at(a, b, other)
    if 2 * other.elapsed <= other.whole {
      first_half_is_beaten(early, late, gap, other)
    } else {
      second_half_is_beaten(early, late, gap, other)
    }

    first_moment_beats(a, b, lowest, now, other)
  }
}

// Whether the closer of the two approaches, or the earlier if they tie, comes before that moment.
spec fn closer_comes_first(early: Approach, late: Approach, gap: Int, other: Instant) -> Bool {
  if late.squared_gap * early.whole < early.squared_gap * late.whole {
    comes_first(late.squared_gap, from_second(late.moment()), 2 * gap, other)
  } else {
    comes_first(early.squared_gap, from_first(early.moment()), 2 * gap, other)
  }
}

proof fn first_half_is_beaten(early: Approach, late: Approach, gap: Int, other: Instant) {
  require early.whole > 0, late.whole > 0, other.whole > 0
  require comes_first(early.squared_gap, early.moment(), 4 * gap, in_first(other))
  claim closer_comes_first(early, late, gap, other)

  if late.squared_gap * early.whole < early.squared_gap * late.whole {
    spec scale = other.whole * other.whole
    fractions_chain(late.squared_gap, late.whole, early.squared_gap, early.whole, 4 * gap, scale)
  }
}

proof fn second_half_is_beaten(early: Approach, late: Approach, gap: Int, other: Instant) {
  require is_during_move(early.moment()), late.whole > 0, 2 * other.elapsed > other.whole > 0
  require comes_first(late.squared_gap, late.moment(), 4 * gap, in_second(other))
  claim closer_comes_first(early, late, gap, other)

  if late.squared_gap * early.whole >= early.squared_gap * late.whole {
    spec scale = other.whole * other.whole
    fractions_chain(early.squared_gap, early.whole, late.squared_gap, late.whole, 4 * gap, scale)
  }
}
