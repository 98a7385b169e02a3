// Places and moves on the field. Every length is a whole number of thousandths of the chart's unit,
// so comparisons are exact, and a tie comes out the same way in C as it does here.
import ./rules { is_stride_of, squared_span, stand_too_close }

part proofs/geometry

// This is far larger than any field, and small enough that the arithmetic fits in 128 bits.
pub const max_length = 100_000_000
pub const max_counts = 100_000

pub type Coordinate = Int where -max_length <= it <= max_length
pub type Length = Int where 0 <= it <= max_length
pub type SquaredDistance = Int where 0 <= it <= 8 * max_length * max_length
pub type SquaredSpan = Int where 0 <= it <= 32 * max_length * max_length

// A length or a coordinate as people write it.
pub type Units = Decimal(3)

// The number of beats that a move lasts. A player takes one stride on each.
pub type Counts = Int where 1 <= it <= max_counts

pub data Point { x: Coordinate, y: Coordinate }

fn Point.squared_distance(self, other: Point) -> SquaredDistance {
  x = other.x - @x
  y = other.y - @y
  x * x + y * y
}

pub fn Point.is_too_close(self, other: Point, clearance: Length) -> Bool {
  claim result == stand_too_close(self, other, clearance)

  @squared_distance(other) < clearance * clearance
}

// One player's march. The whole band sets off together and arrives together. A move is straight, at
// a steady pace, unless it has a halfway point. Then it has two such legs, of half the counts each.
pub data Move { from: Point, to: Point, via: Point? = none }

// A move's span is how far its longest stride would go in all of the counts. For a straight move,
// that's its length.
pub fn Move.squared_span(self) -> SquaredSpan {
  claim result == squared_span(self)

  via = @via else return @from.squared_distance(@to)
  4 * max(@from.squared_distance(via), via.squared_distance(@to))
}

// Whether the move can be marched in `counts` strides, none of them longer than `limit`.
pub fn Move.fits(self, limit: Length, counts: Counts) -> Bool {
  reach = i128(limit * counts)
  i128(@squared_span()) <= reach * reach
}

// Whether this is the length of the move's longest stride, rounded up.
pub fn Move.has_stride(self, stride: Size, counts: Counts) -> Bool {
  claim result == is_stride_of(self, stride, counts)

  // No move is this long, and the squares below could overflow.
  if stride > 6 * max_length { return false }

  squared = i128(@squared_span())
  reach = i128(stride * counts)
  short = reach - i128(counts)
  squared <= reach * reach and (stride == 0 or squared > short * short)
}

// The moment that's `elapsed / whole` of the way through a move.
spec data Instant { elapsed: Int, whole: Int }

// Where someone is at that moment of a straight walk, multiplied by `whole` to keep it exact.
spec fn along(from: Point, to: Point, now: Instant) -> (Int, Int) {
  left = now.whole - now.elapsed
  (from.x * left + to.x * now.elapsed, from.y * left + to.y * now.elapsed)
}

// The same for any move. Each leg of a bent one takes half the time.
spec fn position(move: Move, now: Instant) -> (Int, Int) {
  via = move.via else return along(move.from, move.to, now)
  if 2 * now.elapsed <= now.whole {
    along(move.from, via, Instant { elapsed: 2 * now.elapsed, whole: now.whole })
  } else {
    along(via, move.to, Instant { elapsed: 2 * now.elapsed - now.whole, whole: now.whole })
  }
}

// The square of the gap at that moment, multiplied by the square of `whole`.
spec fn squared_gap_at(a: Move, b: Move, now: Instant) -> Int {
  x = position(a, now).0 - position(b, now).0
  y = position(a, now).1 - position(b, now).1
  x * x + y * y
}

spec fn are_close_at(a: Move, b: Move, clearance: Int, now: Instant) -> Bool {
  0 <= now.elapsed <= now.whole
    and squared_gap_at(a, b, now) < clearance * clearance * now.whole * now.whole
}

// Whether two players are less than `clearance` apart at any moment, even between two counts.
pub spec fn are_ever_close(a: Move, b: Move, clearance: Int) -> Bool {
  any now: Instant { are_close_at(a, b, clearance, now) }
}

pub proof fn closeness_is_mutual(a: Move, b: Move, clearance: Int) {
  claim are_ever_close(a, b, clearance) == are_ever_close(b, a, clearance)
}

// Two players who come within one distance come within any greater one.
pub proof fn closeness_grows(a: Move, b: Move, near: Int, far: Int) {
  claim if 0 <= near <= far and are_ever_close(a, b, near) { are_ever_close(a, b, far) }
}

// Two players who stand too close in either picture are a near collision, however they're bent.
pub proof fn no_path_clears_a_tight_picture(a: Move, b: Move, clearance: Int) {
  claim if stand_too_close(a.from, b.from, clearance) or stand_too_close(a.to, b.to, clearance) {
    are_ever_close(a, b, clearance)
  }

  prove stand_too_close(a.from, b.from, clearance)
    == are_close_at(a, b, clearance, Instant { elapsed: 0, whole: 1 })
  prove stand_too_close(a.to, b.to, clearance)
    == are_close_at(a, b, clearance, Instant { elapsed: 1, whole: 1 })
}

// A straight move's halfway point can fall between two thousandths, so these are in
// half-thousandths.
type Doubled = Int where -2 * max_length <= it <= 2 * max_length
type Offset = Int where -4 * max_length <= it <= 4 * max_length

fn Move.doubled_halfway(self) -> (Doubled, Doubled) {
  via = @via else return (@from.x + @to.x, @from.y + @to.y)
  (2 * via.x, 2 * via.y)
}

// Half of a march, as one player sees another. Neither of them turns, so the other starts at (x, y)
// and drifts in a straight line.
data Half { x: Offset, y: Offset, end_x: Offset, end_y: Offset }

fn halves(a: Move, b: Move) -> (Half, Half) {
  claim are_halves(a, b, result.0, result.1)

  x = a.doubled_halfway().0 - b.doubled_halfway().0
  y = a.doubled_halfway().1 - b.doubled_halfway().1
  (
    Half { x: 2 * (a.from.x - b.from.x), y: 2 * (a.from.y - b.from.y), end_x: x, end_y: y },
    Half { x, y, end_x: 2 * (a.to.x - b.to.x), end_y: 2 * (a.to.y - b.to.y) },
  )
}

// Two players are first at their closest `elapsed / whole` of the way through a half. The square of
// their gap is then `squared_gap / whole`.
data Approach { elapsed: i128, whole: i128, squared_gap: i128 }

fn Half.closest(self) -> Approach {
  claim @is_closest(result.squared_gap, result.moment())

  // After a fraction t of the half, the squared gap is start - 2 * closing * t + drift * t * t.
  // That's least at the start, at the end, or in between where t is closing / drift.
  drift_x = @end_x - @x
  drift_y = @end_y - @y
  start = i128(@x * @x + @y * @y)
  closing = i128(-(@x * drift_x + @y * drift_y))
  drift = i128(drift_x * drift_x + drift_y * drift_y)
  proof lowest_point_is_closest(self, start, closing, drift)
  if closing <= 0 { return Approach { elapsed: 0, whole: 1, squared_gap: start } }
  if closing >= drift {
    return Approach { elapsed: 1, whole: 1, squared_gap: start - 2 * closing + drift }
  }

  Approach { elapsed: closing, whole: drift, squared_gap: start * drift - closing * closing }
}

fn Half.comes_within(self, distance: Doubled) -> Bool {
  require distance >= 0
  claim result == @is_ever_within(distance)

  // Most pairs are far apart throughout, which takes no multiplying to see.
  proof one_axis_is_enough(self, distance)
  if stays_clear(@x, @end_x, distance) or stays_clear(@y, @end_y, distance) { return false }

  closest = @closest()
  proof closest_moment_decides(self, closest, distance)
  closest.squared_gap < i128(distance * distance) * closest.whole
}

// Whether an offset along one axis is at least `distance`, on the same side, from start to end.
fn stays_clear(start: Offset, end: Offset, distance: Doubled) -> Bool {
  max(min(start, end), -max(start, end)) >= distance
}

pub fn pass_too_close(a: Move, b: Move, clearance: Length) -> Bool {
  claim result == are_ever_close(a, b, clearance)

  (first, second) = halves(a, b)
  proof halves_decide(a, b, first, second, clearance)
  first.comes_within(2 * clearance) or second.comes_within(2 * clearance)
}

// Whether this is how far apart two players are at their closest, rounded down.
pub spec fn is_closest_gap(a: Move, b: Move, gap: Int) -> Bool {
  not are_ever_close(a, b, gap) and are_ever_close(a, b, gap + 1)
}

spec fn is_during_move(now: Instant) -> Bool { now.whole > 0 and 0 <= now.elapsed <= now.whole }

// Whether two players are closer at `now` than at `other`, or just as close and no later.
spec fn beats(a: Move, b: Move, now: Instant, other: Instant) -> Bool {
  gap = squared_gap_at(a, b, now) * other.whole * other.whole
  other_gap = squared_gap_at(a, b, other) * now.whole * now.whole
  gap < other_gap or (gap == other_gap and now.elapsed * other.whole <= other.elapsed * now.whole)
}

spec fn is_first_closest(a: Move, b: Move, now: Instant) -> Bool {
  is_during_move(now) and every other: Instant {
    if is_during_move(other) { beats(a, b, now, other) }
  }
}

// Whether the moment is this many tenths of a count, to the nearest. The C module gives a moment as
// a float, so one that's within a thousandth of halfway may go either way.
spec fn rounds_to(now: Instant, tenths: Int, counts: Int) -> Bool {
  -501 * now.whole <= 1000 * (tenths * now.whole - 10 * counts * now.elapsed) <= 501 * now.whole
}

// Whether this is when two players are first at their closest, in tenths of a count.
pub spec fn is_closest_count(a: Move, b: Move, tenths: Int, counts: Int) -> Bool {
  any now: Instant {
    is_first_closest(a, b, now) and rounds_to(now, tenths, counts)
  }
}

pub fn are_closest_at(a: Move, b: Move, tenths: Size, counts: Counts) -> Bool {
  claim if result { is_closest_count(a, b, tenths, counts) }

  (elapsed, whole) = closest_moment(a, b)
  error = i128(tenths) * whole - i128(10 * counts) * elapsed
  -501 * whole <= 1000 * error <= 501 * whole
}

// Returns how far through the move two players are first at their closest, as a fraction.
fn closest_moment(a: Move, b: Move) -> (i128, i128) {
  claim is_first_closest(a, b, Instant { elapsed: result.0, whole: result.1 })

  (first, second) = halves(a, b)
  early = first.closest()
  late = second.closest()
  proof closer_half_is_closest(a, b, first, second, early, late)
  if late.is_closer_than(early) { return (late.whole + late.elapsed, 2 * late.whole) }
  (early.elapsed, 2 * early.whole)
}

fn Approach.is_closer_than(self, other: Approach) -> Bool {
  require @whole > 0, @squared_gap >= 0, other.whole > 0, other.squared_gap >= 0
  claim result == (@squared_gap * other.whole < other.squared_gap * @whole)

  // Those products can overflow, so the whole parts are compared first, and then what's left over.
  proof fractions_compare(@squared_gap, @whole, other.squared_gap, other.whole)
  (@squared_gap / @whole, (@squared_gap % @whole) * other.whole)
    < (other.squared_gap / other.whole, (other.squared_gap % other.whole) * @whole)
}
