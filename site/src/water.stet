// The lake's level, its waves and its slow current. Times are in seconds.
import ./space { Point, point, radius_of, ramp }

// The lake's depth at the nest, in centimeters.
pub type Depth = Int where 30 <= it <= 80

pub const usual_depth: Depth = 42

// The current keeps whatever floats within about this far of the moorings' middle.
pub const pool_radius = 76.0

// Nothing can be thrown further than this, which is short of where the shore is painted.
pub const bank_radius = 120.0

// Boats pass well behind the nest.
pub const boat = point(-150.0, 250.0, 0.0)

const rise_per_second = 3.5
const wake_seconds = 9.0

pub data Water {
  level: F64 = F64(usual_depth),
  wanted_depth: Depth = usual_depth,
  time: F64 = 0.0,
  // When a boat last went by.
  wake_time: F64? = none,
}

pub fn Water.advance(edit self, seconds: F64) {
  most = rise_per_second * seconds
  @level += (F64(@wanted_depth) - @level).clamp(-most, most)
  @time += seconds
  if @wake_time is some(start) and @time - start > wake_seconds { @wake_time = none }
}

// A second boat has to wait for the first one's wake to pass.
pub fn Water.send_wake(edit self) {
  if @wake_time is none { @wake_time = @time }
}

pub fn Water.is_calm(self) -> Bool { @wake_time is none and @level == F64(@wanted_depth) }

pub fn Water.height_at(self, place: Point) -> F64 {
  swell = 0.22 * (0.07 * place.x + 0.03 * place.y - 2.1 * @time).sin()
    + 0.13 * (0.04 * place.x - 0.11 * place.y - 2.9 * @time).sin()

  @level + swell + @wake_at(radius_of(place - boat))
}

// The current circles the moorings, and gathers strays into a ring of open water.
pub fn Water.flow_at(self, place: Point) -> Point {
  radius = max(radius_of(place), 1.0)
  outward = point(place.x, place.y, 0.0) / radius
  onward = point(-outward.y, outward.x, 0.0)
  spread = 2.5 - 6.0 * ramp(radius, 52.0, pool_radius) - 20.0 * ramp(radius, pool_radius, 110.0)
  current = (onward * 2.2 + outward * spread) * ramp(radius, 28.0, 42.0)
  from_boat = space.at_height(place - boat, 0.0)
  current + from_boat * (6.0 * @wake_at(radius_of(from_boat)) / radius_of(from_boat))
}

// A wake is a short train of waves that spreads from the boat. This is its height at a distance.
pub fn Water.wake_at(self, distance: F64) -> F64 {
  start = @wake_time else return 0.0
  age = @time - start - (distance - 170.0) / 75.0
  4.0 * ramp(age, 0.0, 1.2) * (1.0 - ramp(age, 2.6, 5.4)) * (age * 6.5).sin()
}
