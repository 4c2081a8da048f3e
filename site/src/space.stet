// Points in the lake, in centimeters. z is the height above the bed, and the moorings stand round
// the z axis.
import math { pi, tau }
import vectors { Vec3 }

pub type Point = Vec3<F64>

pub const origin = point(0.0, 0.0, 0.0)

pub fn point(x: F64, y: F64, z: F64) -> Point { Vec3 { x, y, z } }

pub fn up(height: F64) -> Point { point(0.0, 0.0, height) }

pub fn around(bearing: F64, radius: F64, height: F64 = 0.0) -> Point {
  point(radius * bearing.cos(), radius * bearing.sin(), height)
}

pub fn at_height(place: Point, height: F64) -> Point { point(place.x, place.y, height) }

// How far this is from the z axis.
pub fn radius_of(place: Point) -> F64 { (place.x * place.x + place.y * place.y).sqrt() }

pub fn bearing_to(place: Point) -> F64 { place.y.atan2(place.x) }

// The shortest turn from one bearing to another, where counterclockwise is positive.
pub fn turn_between(from: F64, to: F64) -> F64 { (to - from + pi).floor_mod(tau) - pi }

pub fn limited(vector: Point, most: F64) -> Point {
  length = vector.length()
  if length > most { vector * (most / length) } else { vector }
}

pub fn mix(from: F64, to: F64, share: F64) -> F64 { from + (to - from) * share }

// Rises smoothly from 0 to 1 as `value` goes from `from` to `to`.
pub fn ramp(value: F64, from: F64, to: F64) -> F64 {
  share = ((value - from) / (to - from)).clamp(0.0, 1.0)
  share * share * (3.0 - 2.0 * share)
}

// How far along each of two segments they come closest, from 0 at its start to 1 at its end.
pub fn closest_shares(a_start: Point, a_end: Point, b_start: Point, b_end: Point) -> (F64, F64) {
  (a, b, apart) = (a_end - a_start, b_end - b_start, a_start - b_start)
  (aa, bb, ab) = (a.dot(a) + 1e-9, b.dot(b) + 1e-9, a.dot(b))
  (a_apart, b_apart) = (a.dot(apart), b.dot(apart))

  // The small terms above keep this positive, even for segments that are parallel.
  skew = aa * bb - ab * ab
  guess = ((ab * b_apart - bb * a_apart) / skew).clamp(0.0, 1.0)
  along_b = ((ab * guess + b_apart) / bb).clamp(0.0, 1.0)
  (((ab * along_b - a_apart) / aa).clamp(0.0, 1.0), along_b)
}
