// Ways for the tests to build their inputs.
import ./geometry { Coordinate, Move, Point }

pub fn point(x: Coordinate, y: Coordinate) -> Point { Point { x, y } }

pub fn march(from: (Coordinate, Coordinate), to: (Coordinate, Coordinate)) -> Move {
  Move { from: point(from.0, from.1), to: point(to.0, to.1) }
}
