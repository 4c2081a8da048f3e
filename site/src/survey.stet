// Measures the rim from the stems as they lie.
import math { pi }

import ./census { Place }
import ./piece { Piece }
import ./rim { Access, Part, PartId, Rim, part_count }
import ./rod { Rod }
import ./space { Point, around, radius_of }

// The rim is the band of nest between these distances from the middle.
const inner_radius = 16.0
const outer_radius = 28.0
const patch_radius = 21.0

// Each part lies counterclockwise from its own border, as far as the next part's.
const borders =
  List.filled_by(part_count, id => around(rim.bearing_of(id) - pi / F64(part_count), 1.0))

// This keeps a float's error from losing a stem that's right on the band's edge, or from rounding
// down a height that's right on a half centimeter.
const hair = 1e-9

// A part that has no stems at all is lower than any that has one.
pub const gap_height = -800

// She judges heights to the half centimeter.
const grade = 5

// She keeps this far from a hand.
pub const wary_distance = 19.0
const reed_clearance = 4.5

// Where a patch for this part goes.
pub fn spot_of(part: PartId, height: F64 = 0.0) -> Point {
  around(rim.bearing_of(part), patch_radius, height)
}

// `reeds` has the places where the standing reeds come through the surface.
pub fn measure(stems: [Rod], places: [Place], reeds: [Point], hand: Point?, level: F64) -> Rim {
  var measured = Rim { parts: [Part { height: gap_height }; part_count] }
  for id, stem in stems {
    if places[id] != :nest { continue }
    lift = space.up(stem.radius - level)
    for i in 1..stem.nodes.size {
      piece = Piece { start: stem.nodes[i - 1].at + lift, end: stem.nodes[i].at + lift }
      for found in piece.in_band(inner_radius - hair, outer_radius + hair) {
        if found is some(bit) { raise_parts(edit measured, bit) }
      }
    }
  }

  for id in 0..part_count {
    measured.parts[id].access = access_to(spot_of(id), reeds, hand)
  }

  measured
}

// Raises each part to the top of whatever it holds of a piece that's in the band.
fn raise_parts(edit measured: Rim, piece: Piece) {
  for id, edit part in measured.parts {
    onward = piece.left_of(borders[id]) else continue
    inside = onward.left_of(-borders[(id + 1) % part_count]) else continue
    part.height = max(part.height, graded(inside.top()))
  }
}

// Rounds a height down to the half centimeter, and gives it in millimeters.
fn graded(centimeters: F64) -> Int {
  claim result > gap_height and result % 5 == 0
  claim if -79.5 <= centimeters <= 200.0 {
    F64(result) - 1e-6 <= centimeters * 10.0 < F64(result) + 5.0
  }

  millimeters = ((centimeters + hair) * 10.0).floor().to_int_clamped(gap_height + grade, 2000)
  millimeters.floor_div(grade) * grade
}

fn access_to(spot: Point, reeds: [Point], hand: Point?) -> Access {
  if hand is some(place) and radius_of(place - spot) < wary_distance { return :near_hand }
  if reeds.any(reed => radius_of(reed - spot) < reed_clearance) { :behind_reed } else { :reachable }
}
