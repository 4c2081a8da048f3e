// The nest's rim as the bird judges it, and the rule by which she chooses where to patch.
import math { tau }

import ./space

pub const part_count = 16

// Parts are numbered counterclockwise, seen from above, and part 0 lies along the x axis.
pub type PartId = Int where 0 <= it < part_count

// She can't reach past a standing reed, and won't put her head near a hand.
pub type Access = reachable | behind_reed | near_hand

// `height` is in millimeters above the lake, so it's negative where the rim is awash.
pub data Part { height: Int, access: Access = :reachable }

pub data Rim { parts: [Part; part_count] }

pub fn bearing_of(part: PartId) -> F64 { F64(part) * tau / F64(part_count) }

pub spec fn is_lowest_reachable(rim: Rim, part: PartId) -> Bool {
  rim.parts[part].access == :reachable and every other in rim.parts {
    other.access != :reachable or rim.parts[part].height <= other.height
  }
}

// Of parts that are equally low, this keeps to the one that she's `facing`, so she doesn't dither.
pub fn Rim.lowest_reachable(self, facing: PartId) -> PartId? {
  claim if result is some(part) { is_lowest_reachable(self, part) }
  claim (result is none) == (every part in @parts { part.access != :reachable })
  claim if is_lowest_reachable(self, facing) { result == facing }

  var lowest: PartId? = if @parts[facing].access == :reachable { facing } else { none }
  for id in 0..part_count {
    if @parts[id].access != :reachable { continue }
    if lowest is some(best) and @parts[best].height <= @parts[id].height { continue }
    lowest = id
  }

  lowest
}

// The bearing toward which the rim tilts up. A gap only counts as a low place, however deep it is.
pub fn Rim.high_side(self) -> F64 {
  var sum = space.origin
  for id in 0..part_count {
    sum += space.around(bearing_of(id), F64(max(@parts[id].height, -50)))
  }

  space.bearing_to(sum)
}
