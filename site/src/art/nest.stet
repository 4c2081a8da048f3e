// The stems, the eggs and the standing reeds.
import math { pi }

import ../census { Place }
import ../rim { Part, PartId }
import ../scene { SeenEgg, Stem }
import ../space { Point, around, ramp }
import ../survey
import ./color { Color, rgb, scatter }
import ./model { Model }

const straws: List<Color> = [
  rgb(226, 190, 118),
  rgb(205, 164, 92),
  rgb(236, 212, 152),
  rgb(176, 132, 74),
  rgb(214, 178, 104),
  rgb(152, 160, 78),
]

const sodden = rgb(84, 66, 36)
pub const shell = rgb(255, 252, 238)
const dull_shell = rgb(168, 156, 124)
const stain = rgb(112, 92, 58)
const crack = rgb(62, 44, 30)
const reed_green = rgb(126, 152, 70)
const leaf_green = rgb(98, 138, 66)

// A hatching egg is painted as if it were this much higher, so that she can't hide it from any
// side.
pub const hatching_lift = 22.0

// These match the notebook's colors, in style.css.
const ring_red = rgb(217, 72, 43)

table tint_of(place: Place) -> Color {
  :nest    => rgb(210, 160, 76)
  :adrift  => rgb(110, 226, 244)
  :sunk    => rgb(196, 160, 255)
  :carried => rgb(240, 100, 60)
}

// A stem darkens as it soaks, and the heap shades what's low down in it. In a diagram it's thin, so
// that the contacts show, and is colored by where it is.
pub fn add_stem(edit model: Model, id: Int, stem: Stem, is_diagram: Bool) {
  straw = if is_diagram {
    tint_of(stem.place)
  } else {
    straws[id % straws.size].mix(sodden, stem.soak * 0.75)
  }

  radius = if is_diagram { stem.radius * 0.5 } else { stem.radius }
  for i in 1..stem.points.size {
    (from, to) = (stem.points[i - 1], stem.points[i])
    openness =
      max(ramp(from.z - model.water.level, -5.0, 11.0), ramp(space.radius_of(from), 16.0, 36.0))
    light = 0.55 + 0.42 * openness + 0.08 * scatter(id, F64(i))
    model.stick(from, to, radius, straw * light)
  }
}

pub fn add_contact(edit model: Model, place: Point) {
  model.dot(place, 0.3, rgb(255, 255, 255), lift: 2.5)
}

// A dotted line round a part of the rim, at its height, or on the water if it's lower than that.
pub fn add_part_mark(edit model: Model, id: PartId, part: Part) {
  height = model.water.level + F64(part.height) / 10.0
  for out in 0..=6 {
    for across in 0..=4 {
      if 0 < out < 6 and 0 < across < 4 { continue }
      bearing = rim.bearing_of(id) + (F64(across) / 2.0 - 1.0) * pi / F64(rim.part_count)
      place = around(bearing, space.mix(survey.inner_radius, survey.outer_radius, F64(out) / 6.0))
      model.dot(
        space.at_height(place, max(height, model.water.height_at(place) + 0.1)),
        0.36,
        ring_red,
        lift: 1.5,
      )
    }
  }
}

pub fn add_egg(edit model: Model, seen: SeenEgg) {
  middle = seen.ends.0.mix(seen.ends.1, 0.5)
  tip = middle + (seen.ends.1 - seen.ends.0).normalize_or_zero() * 2.9
  match seen.life {
    :living(embryo) => {
      model.raised = if seen.is_pipping { hatching_lift } else { 0.0 }
      model.oval(middle, tip, 2.05, shell)
      add_crack(edit model, middle, embryo.cracking())
      model.raised = 0.0
    }
    :dead => {
      model.oval(middle, tip, 2.05, dull_shell)
      for i in 0..5 { add_stain(edit model, middle, i) }
    }
    :hatched => {}
  }
}

// This is an offset as the eye sees it.
fn facing_eye(model: Model, right: F64, upward: F64) -> Point {
  model.lens.right * right + model.lens.upward * upward
}

// A crack zigzags down the shell, and opens as it goes.
fn add_crack(edit model: Model, middle: Point, share: F64) {
  for i in 0..(6.0 * share).ceil().to_int_clamped(0, 6) {
    (swing, top, width) = (0.4 - 0.8 * F64(i % 2), 1.9 - 0.62 * F64(i), 0.04 + 0.1 * share)
    corners = [
      (swing - width, top),
      (swing + width, top),
      (width - swing, top - 0.62),
      (-width - swing, top - 0.62),
    ]
    model.marking(middle, corners.map(((x, y)) => facing_eye(model, x, y)), crack)
  }
}

fn add_stain(edit model: Model, middle: Point, number: Int) {
  spot = around(2.4 * F64(number), 0.4 + 0.2 * F64(number))
  outline = List.filled_by(7, i => {
    edge = spot + around(0.9 * F64(i), 0.25 + 0.45 * scatter(number * 7 + i, 7.0))
    facing_eye(model, edge.x, edge.y)
  })

  model.marking(middle, outline, stain)
}

pub fn add_reed(edit model: Model, id: Int, points: [Point]) {
  for i in 1..points.size {
    (from, to) = (points[i - 1], points[i])
    height = F64(i) / F64(points.size)
    green = straws[3].mix(reed_green, 0.2 + 1.3 * height) * (0.9 + 0.15 * scatter(id, F64(i)))

    // Short pieces interleave properly with the stems that they pass.
    for piece in 0..4 {
      (low, high) = (from.mix(to, F64(piece) / 4.0), from.mix(to, F64(piece + 1) / 4.0))
      model.stick(low, high, 0.62 - 0.3 * height, green)
    }

    if i >= 6 { add_leaf(edit model, to, id * 16 + i) }
  }

  add_plume(edit model, points[points.size - 1], id)
}

// Last year's seed head streams away from the breeze.
fn add_plume(edit model: Model, top: Point, id: Int) {
  for i in 0..12 {
    number = id * 16 + i
    root = top + space.up(0.7 * F64(i) - 0.5)
    sway = 0.6 * (model.water.time * 1.3 + F64(id)).sin()
    tip = root + around(2.4 * scatter(number, 5.0) - 1.2, 6.5 - 0.3 * F64(i) + sway, 7.0)
    belly = root.mix(tip, 0.45) + space.up(2.2)
    model.facet([root, belly, tip], rgb(150, 116, 104).mix(straws[2], 0.6 * scatter(number, 6.0)))
  }
}

// A leaf rises from its joint, arches over and nods in the breeze.
fn add_leaf(edit model: Model, joint: Point, number: Int) {
  nod = (model.water.time * 1.3 + F64(number)).sin()
  bearing = space.bearing_to(joint) + 2.6 * (scatter(number, 1.0) - 0.5) + 0.06 * nod
  length = 17.0 + 12.0 * scatter(number, 2.0)
  droop = 0.5 + 0.5 * scatter(number, 3.0) + 0.04 * nod
  edges = List.filled_by(8, i => {
    along = F64(i) / 7.0
    spine = joint + around(bearing, length * along, length * along * (0.9 - droop * along))
    half = around(bearing + pi / 2.0, 0.7, 0.7) * (pi * along.pow(0.6)).sin()
    (spine - half, spine + half)
  })

  for i in 1..edges.size {
    green = leaf_green.mix(rgb(190, 196, 104), 0.08 * F64(i) + 0.3 * scatter(number, 4.0))
    model.facet([edges[i - 1].0, edges[i].0, edges[i].1, edges[i - 1].1], green)
  }
}
