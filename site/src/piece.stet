// A straight piece of a stem, and the ways to cut it down to a region as seen from above.
import ./space { Point, radius_of }

pub data Piece { start: Point, end: Point }

// The height of its higher end.
pub fn Piece.top(self) -> F64 { max(@start.z, @end.z) }

// What's to the left of a line that runs through the z axis in this direction, or on that line.
pub fn Piece.left_of(self, direction: Point) -> Piece? {
  (start_side, end_side) = (direction.cross(@start).z, direction.cross(@end).z)
  if start_side < 0.0 and end_side < 0.0 { return none }
  if start_side >= 0.0 and end_side >= 0.0 { return self }
  crossing = start_side / (start_side - end_side)
  if start_side < 0.0 { @cut(crossing, 1.0) } else { @cut(0.0, crossing) }
}

// What's between two distances from the z axis. The inner circle can leave a bit on each side.
pub fn Piece.in_band(self, inner: F64, outer: F64) -> [Piece?; 2] {
  (enters, leaves) = @shares_within(outer) else return [none, none]
  (enters_hole, leaves_hole) = @shares_within(inner) else return [@cut(enters, leaves), none]
  [@cut(enters, enters_hole), @cut(leaves_hole, leaves)]
}

// What's between two shares of the way along it, where 0 is its start and 1 is its end.
fn Piece.cut(self, from: F64, to: F64) -> Piece? {
  (first, last) = (max(from, 0.0), min(to, 1.0))
  if first > last { return none }
  Piece { start: @start.mix(@end, first), end: @start.mix(@end, last) }
}

// The shares between which its line is within `radius` of the z axis. They can be past its ends.
fn Piece.shares_within(self, radius: F64) -> (F64, F64)? {
  (from, run) = (@start.xy(), (@end - @start).xy())
  run_squared = run.length_squared()

  // An upright piece is all inside the circle, or all outside.
  if run_squared == 0.0 {
    return if radius_of(@start) <= radius { (-1.0, 2.0) } else { none }
  }

  nearest = -from.dot(run) / run_squared
  room = radius * radius - (from + run * nearest).length_squared()
  if room < 0.0 { return none }
  half = (room / run_squared).sqrt()
  (nearest - half, nearest + half)
}
