// Measures the rim from the stems as they lie.
import ./census { Place }
import ./rim { Access, Part, PartId, Rim, part_count }
import ./rod { Rod }
import ./space { Point, around, radius_of }

// The rim is the band of nest between these distances from the middle.
const inner_radius = 16.0
const outer_radius = 28.0
const patch_radius = 21.0

// A part that has no stems at all is lower than any that has one.
pub const gap_height = -800

// She judges heights to the half centimeter.
const grade = 5

// She keeps this far from a hand.
pub const wary_distance = 19.0
const reed_clearance = 4.5

// Where a patch for this part goes.
pub fn spot_of(part: PartId, height: F64 = 0.0) -> Point {
  around(rim.bearing_of(part), patch_radius, height)
}

// `reeds` has the places where the standing reeds come through the surface.
pub fn measure(stems: [Rod], places: [Place], reeds: [Point], hand: Point?, level: F64) -> Rim {
  var measured = Rim { parts: [Part { height: gap_height }; part_count] }
  for id, stem in stems {
    if places[id] != :nest { continue }
    for segment in 0..stem.nodes.size - 1 {
      for share in [0.25, 0.75] {
        place = stem.along(segment, share)
        if not (inner_radius <= radius_of(place) <= outer_radius) { continue }
        edit part = measured.parts[rim.part_at(space.bearing_to(place))]
        part.height = max(part.height, graded(place.z + stem.radius - level))
      }
    }
  }

  for id in 0..part_count {
    measured.parts[id].access = access_to(spot_of(id), reeds, hand)
  }

  measured
}

// Rounds a height down to the half centimeter, and gives it in millimeters.
fn graded(centimeters: F64) -> Int {
  claim result > gap_height and result % 5 == 0
  claim if -79.5 <= centimeters <= 200.0 {
    F64(result) - 1e-6 <= centimeters * 10.0 < F64(result) + 5.0
  }

  millimeters = (centimeters * 10.0).round().to_int_clamped(gap_height + grade, 2000)
  millimeters.floor_div(grade) * grade
}

fn access_to(spot: Point, reeds: [Point], hand: Point?) -> Access {
  if hand is some(place) and radius_of(place - spot) < wary_distance { return :near_hand }
  if reeds.any(reed => radius_of(reed - spot) < reed_clearance) { :behind_reed } else { :reachable }
}
