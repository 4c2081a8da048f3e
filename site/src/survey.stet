// Measures the rim from the stems as they lie.
import math { pi }

import ./census { Place }
import ./piece { Piece }
import ./rim { Access, Part, PartId, Rim, part_count }
import ./rod { Rod }
import ./space { Point, around, radius_of }

// The rim is the band of nest between these distances from the middle.
pub const inner_radius = 16.0
pub const outer_radius = 28.0
const patch_radius = 21.0

// Each part lies counterclockwise from its own border, as far as the next part's.
const borders =
  List.filled_by(part_count, id => around(rim.bearing_of(id) - pi / F64(part_count), 1.0))

// This keeps a float's error from losing a stem that's right on the band's edge, or from rounding
// down a height that's right on a half centimeter.
const hair = 1e-9

// A part that has no stems at all is lower than any that has one.
pub const gap_height = -800

// She judges heights to the half centimeter.
const grade = 5

// She keeps this far from a hand.
pub const wary_distance = 19.0
const reed_clearance = 4.5

// Where a patch for this part goes.
pub fn spot_of(part: PartId, height: F64 = 0.0) -> Point {
  around(rim.bearing_of(part), patch_radius, height)
}

// No stem of the nest stands higher in the part, and unless it's a gap, one of them does reach that
// height. So a stem that isn't in the nest has no say.
pub spec fn is_nest_height(
  height: Int,
  part: PartId,
  stems: [Rod],
  places: [Place],
  level: F64,
) -> Bool {
  height >= gap_height
    and (every id, stem in stems {
      if places.get(id) == :nest { heights_of(stem, level)[part] <= height }
    })
    and (height == gap_height or any id, stem in stems {
      places.get(id) == :nest and heights_of(stem, level)[part] == height
    })
}

// A part is out of reach for a hand within 19 cm or a reed within 4.5, and for nothing else.
pub spec fn is_true_access(access: Access, part: PartId, reeds: [Point], hand: Point?) -> Bool {
  spot = around(rim.bearing_of(part), 21.0)
  is_near_hand = hand is some(place) and radius_of(place - spot) < 19.0
  is_behind_reed = any reed in reeds { radius_of(reed - spot) < 4.5 }
  (access == :near_hand) == is_near_hand
    and (access == :reachable) == not (is_near_hand or is_behind_reed)
}

// `reeds` has the places where the standing reeds come through the surface.
pub fn measure(stems: [Rod], places: [Place], reeds: [Point], hand: Point?, level: F64) -> Rim {
  claim every part: PartId {
    is_nest_height(result.parts[part].height, part, stems, places, level)
  }

  claim every part: PartId { is_true_access(result.parts[part].access, part, reeds, hand) }

  heights = nest_heights(stems, places, level)
  var measured = Rim { parts: [Part { height: gap_height }; part_count] }
  for part in 0..part_count {
    invariant every done in 0..part {
      measured.parts[done].height == heights[done]
        and is_true_access(measured.parts[done].access, done, reeds, hand)
    }

    measured.parts[part] = Part { height: heights[part], access: access_to(part, reeds, hand) }
  }

  measured
}

fn nest_heights(stems: [Rod], places: [Place], level: F64) -> [Int; part_count] {
  claim every part: PartId { is_nest_height(result[part], part, stems, places, level) }

  var heights = [gap_height; part_count]
  for id, stem in stems {
    if places[id] != :nest { continue }
    own = heights_of(stem, level)
    for part in 0..part_count { heights[part] = max(heights[part], own[part]) }
  }

  heights
}

// How high one stem stands in each part. It's `gap_height` in those that it doesn't enter.
fn heights_of(stem: Rod, level: F64) -> [Int; part_count] {
  var heights = [gap_height; part_count]
  lift = space.up(stem.radius - level)
  for i in 1..stem.nodes.size {
    piece = Piece { start: stem.nodes[i - 1].at + lift, end: stem.nodes[i].at + lift }
    for found in piece.in_band(inner_radius - hair, outer_radius + hair) {
      if found is some(bit) { raise_parts(edit heights, bit) }
    }
  }

  heights
}

// Raises each part to the top of whatever it holds of a piece that's in the band. Given an array
// in place of the slice, the optimizer works out all sixteen every time, which is five times
// slower.
fn raise_parts(edit heights: [Int], piece: Piece) {
  for id, edit height in heights {
    onward = piece.left_of(borders[id]) else continue
    inside = onward.left_of(-borders[(id + 1) % part_count]) else continue
    height = max(height, graded(inside.top()))
  }
}

// Rounds a height down to the half centimeter, and gives it in millimeters.
fn graded(centimeters: F64) -> Int {
  claim result > gap_height and result % 5 == 0
  claim if -79.5 <= centimeters <= 200.0 {
    F64(result) - 1e-6 <= centimeters * 10.0 < F64(result) + 5.0
  }

  millimeters = ((centimeters + hair) * 10.0).floor().to_int_clamped(gap_height + grade, 2000)
  millimeters.floor_div(grade) * grade
}

fn access_to(part: PartId, reeds: [Point], hand: Point?) -> Access {
  claim is_true_access(result, part, reeds, hand)

  spot = spot_of(part)
  if hand is some(place) and radius_of(place - spot) < wary_distance { return :near_hand }
  if reeds.any(reed => radius_of(reed - spot) < reed_clearance) { :behind_reed } else { :reachable }
}
