// The lake's surface. Far off it mirrors the sky, and close by it's clear.
import browser
import math { tau }

import ../camera { Lens }
import ../scene { Scene }
import ../space { Point, around, at_height, ramp }
import ../water { Water, boat }
import ./color { mist, rgb, scatter }
import ./strokes { Pen, level_circle, trace_line }
import ./shore

const glint = rgb(255, 244, 214)
const trough = rgb(8, 48, 56)

pub fn paint(pen: Pen, lens: Lens, scene: Scene) {
  paint_sheen(pen, lens, scene.water)
  shore.paint(pen, lens, scene.water, is_mirrored: true)
  paint_glints(pen, lens, scene.water)
  paint_wake(pen, lens, scene.water)
  for reed in scene.reeds { paint_reflection(pen, lens, scene.water, reed) }
  paint_duckweed(pen, lens, scene.water)
  paint_lilies(pen, lens, scene.water)
}

pub fn afloat(water: Water, place: Point) -> Point { at_height(place, water.height_at(place)) }

fn paint_sheen(pen: Pen, lens: Lens, water: Water) {
  line = shore.shore_line(lens, water)
  near = lens.project(space.up(water.level) + lens.near * 70.0).y
  sheen = pen.create_linear_gradient(0, line, 0, near)
  sheen.add_color_stop(0, mist.css())
  sheen.add_color_stop(0.14, "rgba(200,210,186,0.96)")
  sheen.add_color_stop(0.34, "rgba(124,172,164,0.72)")
  sheen.add_color_stop(0.58, "rgba(78,146,144,0.26)")
  sheen.add_color_stop(1, "rgba(50,124,126,0.08)")
  pen.fill_style = sheen
  pen.fill_rect(0, 0, lens.width, lens.height)
}

// A glint shows wherever the water tilts toward the sky, so they travel with the waves.
fn paint_glints(pen: Pen, lens: Lens, water: Water) {
  sun = shore.sun_column(lens)
  for i in 0..420 {
    place = afloat(water, around(F64(i) * 2.4, 8.5 * (F64(i) + 20.0 * scatter(i, 1.0)).sqrt()))
    seen = lens.project(place)
    lift = ramp(place.z - water.level, -0.08, 0.35)
    if lift == 0.0 or not (-40.0 < seen.x < lens.width + 40.0) or seen.y > lens.height { continue }

    farness = ramp(-place.dot(lens.near), -70.0, 90.0)
    sunniness = 1.0 - ramp((seen.x - sun).abs() / lens.middle.scale, 2.0, 20.0)
    pen.fill_style = glint.faded(lift * (0.07 + farness * (0.2 + 0.6 * sunniness)))
    pen.begin_path()
    pen.ellipse(
      seen.x,
      seen.y,
      seen.scale * (2.0 + 6.0 * scatter(i, 2.0)) * lift,
      seen.scale * 0.17,
      0,
      0,
      tau,
    )
    pen.fill()
  }
}

// Each narrow band round the boat is lit or shaded by its slope.
fn paint_wake(pen: Pen, lens: Lens, water: Water) {
  if water.wake_time is none { return }
  for band in 65..220 {
    (inner, outer) = (2.0 * F64(band), 2.0 * F64(band + 1))
    slope = water.wake_at(outer) - water.wake_at(inner)
    if slope.abs() < 0.02 { continue }
    pen.fill_style = if slope > 0.0 { glint.faded(slope * 0.3) } else { trough.faded(-slope * 0.3) }
    trace_line(pen, lens, wake_arc(water, inner) + wake_arc(water, outer).reversed())
    pen.fill()
  }
}

fn wake_arc(water: Water, distance: F64) -> List<Point> {
  height = water.level + water.wake_at(distance)
  List.filled_by(
    17,
    i => boat + around(space.bearing_to(-boat) + F64(i - 8) * 22.0 / distance, distance, height),
  )
}

fn paint_reflection(pen: Pen, lens: Lens, water: Water, reed: [Point]) {
  above = reed.find_where(place => place.z > water.level) else return
  mirrored = List.filled_by(26, i => {
    depth = 1.5 * F64(i)
    waver = lens.right * (0.02 * depth * (depth * 0.7 - water.time * 3.0 + reed[0].x).sin())
    at_height(reed[above], water.level - depth) + waver
  })

  pen.stroke_style = "rgba(16,52,40,0.2)"
  pen.line_width = lens.middle.scale * 0.9
  trace_line(pen, lens, mirrored)
  pen.stroke()
}

// These go round with the current, and show where the surface is when it's too clear to see.
fn paint_duckweed(pen: Pen, lens: Lens, water: Water) {
  pen.fill_style = "rgba(168,200,96,0.85)"
  for i in 0..110 {
    raft = i / 5
    radius = 38.0 + 50.0 * scatter(raft, 3.0)
    middle = around(F64(raft) * 2.4 + water.time * 2.2 / radius, radius)
    place = middle + around(F64(i) * 2.4, 4.0 * scatter(i, 4.0))
    level_circle(pen, lens, afloat(water, place), 0.3 + 0.3 * scatter(i, 5.0))
    pen.fill()
  }
}

fn paint_lilies(pen: Pen, lens: Lens, water: Water) {
  for i in 0..18 {
    bearing = 0.75 + F64(i / 3) * 1.13 + 0.13 * F64(i % 3)
    place = afloat(water, around(bearing, 86.0 + 9.0 * F64(i % 2) + 8.0 * scatter(i, 6.0)))
    (seen, notch) = (lens.project(place), tau * scatter(i, 7.0))
    haze = 0.5 * ramp(-place.dot(lens.near), 0.0, 120.0)
    pen.fill_style = rgb(70, 122, 70).mix(rgb(128, 160, 78), scatter(i, 8.0)).mix(mist, haze).css()
    pen.stroke_style = rgb(176, 196, 116).mix(mist, haze).css()
    pen.line_width = 0.15 * seen.scale
    level_circle(pen, lens, place, 4.5 + 2.5 * scatter(i, 9.0), from: notch, to: notch + tau - 0.4)
    pen.line_to(seen.x, seen.y)
    pen.close_path()
    pen.fill()
    pen.stroke()
  }
}
