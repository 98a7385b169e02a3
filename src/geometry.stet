// Places and moves on the field. Every length is a whole number of thousandths of the chart's unit,
// so comparisons are exact, and a tie comes out the same way in C as it does here.

// This is far larger than any field, and small enough that the arithmetic fits in 128 bits.
pub const max_length = 100_000_000
pub const max_counts = 100_000

pub type Coordinate = Int where -max_length <= it <= max_length
pub type Length = Int where 0 <= it <= max_length
pub type SquaredDistance = Int where 0 <= it <= 8 * max_length * max_length

// The number of beats that a move lasts. A player takes one stride on each.
pub type Counts = Int where 1 <= it <= max_counts

pub data Point { x: Coordinate, y: Coordinate }

// A straight march at a steady pace. The whole band sets off together and arrives together.
pub data Move { from: Point, to: Point }
