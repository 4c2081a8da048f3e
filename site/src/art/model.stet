// Solid things are built of sticks and flat facets. A Model collects them, cuts them at the
// waterline, and puts them in the order in which they're painted.
import math { tau }

import ../camera { Lens, Pixel }
import ../space { Point, point }
import ../water { Water }
import ./color { Color, deep_water }

const sunlight = point(-0.45, -0.35, 0.82)

pub type Shape =
  | stick(from: Pixel, to: Pixel, width: F64)
  | facet(corners: List<Pixel>)
  | dot(middle: Pixel, radius: F64)
  | oval(middle: Pixel, length: F64, width: F64, angle: F64)
  | label(middle: Pixel, text: Text, size: F64)

pub data Mark { order: F64, shape: Shape, color: Color }

pub data Model {
  lens: Lens,
  water: Water,
  above: List<Mark> = [],
  below: List<Mark> = [],
  // Whatever is added is painted as if it were this much higher.
  raised: F64 = 0.0,
}

// The eye looks down, so of two things on one line of sight, the higher is the nearer. Going by
// height suits stems that lie flat far better than going by distance would.
fn Model.add(
  edit self,
  middle: Point,
  is_above: Bool,
  take shape: Shape,
  color: Color,
  lift: F64 = 0.0,
) {
  order = middle.z + lift + @raised + 0.08 * middle.dot(@lens.near)
  if is_above {
    @above.push(Mark { order, shape, color })
  } else {
    murk = 1.0 - 0.78 * ((middle.z - @water.level) / 75.0).exp()
    @below.push(Mark { order, shape, color: color.mix(deep_water, murk) })
  }
}

// How far a place is above the waves.
fn Model.height_of(self, place: Point) -> F64 { place.z - @water.height_at(place) }

pub fn Model.sort(edit self) {
  @above.sort_by(mark => mark.order)
  @below.sort_by(mark => mark.order)
}

pub fn Model.stick(edit self, from: Point, to: Point, radius: F64, color: Color) {
  surface = @water.height_at(from) - radius * 0.5
  if (from.z > surface) == (to.z > surface) {
    @uncut_stick(from, to, from.z > surface, radius, color)
  } else {
    crossing = from.mix(to, (surface - from.z) / (to.z - from.z))
    @uncut_stick(from, crossing, from.z > surface, radius, color)
    @uncut_stick(crossing, to, to.z > surface, radius, color)
  }
}

fn Model.uncut_stick(edit self, from: Point, to: Point, is_above: Bool, radius: F64, color: Color) {
  start = @lens.project(from)
  @add(
    from.mix(to, 0.5),
    is_above,
    :stick(start, @lens.project(to), 2.0 * radius * start.scale),
    color,
  )
}

// `lift` is for a marking, which has to be painted after the skin that it's on.
pub fn Model.dot(edit self, middle: Point, radius: F64, color: Color, lift: F64 = 0.0) {
  pixel = @lens.project(middle)
  @add(middle, @height_of(middle) > 0.0, :dot(pixel, radius * pixel.scale), color, lift: lift)
}

pub fn Model.label(
  edit self,
  middle: Point,
  take text: Text,
  size: F64,
  color: Color,
  lift: F64 = 0.0,
) {
  pixel = @lens.project(middle)
  @add(middle, @height_of(middle) > 0.0, :label(pixel, text, size * pixel.scale), color, lift: lift)
}

// A marking on a solid's near side, which is painted just after the solid that's at `middle`.
pub fn Model.marking(edit self, middle: Point, spots: [Point], color: Color) {
  corners = spots.map(spot => @lens.project(middle + spot))
  @add(middle, @height_of(middle) > -0.5, :facet(corners), color, lift: 0.01)
}

// A smooth solid whose long axis runs from `middle` to `tip`. It's painted whole.
pub fn Model.oval(edit self, middle: Point, tip: Point, radius: F64, color: Color) {
  (seen, end) = (@lens.project(middle), @lens.project(tip))
  (across, down, width) = (end.x - seen.x, end.y - seen.y, radius * seen.scale)
  length = max(across.hypot(down), width)
  @add(middle, @height_of(middle) > -0.5, :oval(seen, length, width, down.atan2(across)), color)
}

pub fn Model.faces_eye(self, place: Point, normal: Point) -> Bool {
  normal.dot(@lens.eye - place) > 0.0
}

pub fn Model.facet(edit self, corners: [Point], color: Color, lift: F64 = 0.0) {
  surface = @water.height_at(corners[0])
  for is_above in [true, false] {
    part = beyond(corners, surface, is_above)
    if part.is_empty() { continue }
    var middle = space.origin
    for corner in part { middle += corner / F64(part.size) }
    @add(middle, is_above, :facet(part.map(corner => @lens.project(corner))), color, lift: lift)
  }
}

// The part of a polygon that's above a height, or else the part that's below it.
fn beyond(corners: [Point], height: F64, is_above: Bool) -> List<Point> {
  var part = List<Point>(), last = corners[corners.size - 1]
  for corner in corners {
    if (corner.z > height) != (last.z > height) {
      part.push(last.mix(corner, (height - last.z) / (corner.z - last.z)))
    }

    if (corner.z > height) == is_above { part.push(corner) }
    last = corner
  }

  part
}

// A slice through a rounded body. `side` and `top` run from its middle to its surface.
pub data Hoop { middle: Point, side: Point, top: Point }

// Stretches a skin over some hoops. `paint` is given how far along the body a facet is, from 0 to
// 1, and how far toward the hoops' top, from -1 to 1.
pub fn Model.skin(edit self, hoops: [Hoop], sides: Int, paint: fn(F64, F64) -> Color) {
  rings = hoops.map(hoop => List.filled_by(sides + 1, i => {
    angle = tau * F64(i) / F64(sides)
    hoop.middle + hoop.side * angle.sin() + hoop.top * angle.cos()
  }))

  for row in 1..rings.size {
    for i in 0..sides {
      corners = [rings[row - 1][i], rings[row][i], rings[row][i + 1], rings[row - 1][i + 1]]
      across = (corners[2] - corners[0]).cross(corners[3] - corners[1]).normalize_or_zero()
      outward = corners[0].mix(corners[2], 0.5) - hoops[row - 1].middle.mix(hoops[row].middle, 0.5)
      normal = if across.dot(outward) < 0.0 { -across } else { across }
      if not @faces_eye(corners[0], normal) { continue }

      color =
        paint((F64(row) - 0.5) / F64(rings.size - 1), (tau * (F64(i) + 0.5) / F64(sides)).cos())
      @facet(corners, color.shaded(0.55 - 0.6 * normal.dot(sunlight)))
    }
  }
}
