// Ways for the tests to build their inputs.
import ./geometry { Coordinate, Move, Point }

pub fn point(x: Coordinate, y: Coordinate) -> Point { Point { x, y } }

pub fn march(from: (Coordinate, Coordinate), to: (Coordinate, Coordinate)) -> Move {
  Move { from: point(from.0, from.1), to: point(to.0, to.1) }
}

// On a grid this small, generated moves often tie, touch and share a spot.
pub type Near = Int where -4 <= it <= 4
pub data SmallMove { from: (Near, Near), to: (Near, Near) }

pub fn SmallMove.full(self) -> Move { march((@from.0, @from.1), (@to.0, @to.1)) }
