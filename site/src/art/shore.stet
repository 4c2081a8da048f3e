// The dawn sky and the far shore. They're a flat backdrop, which slides by as the camera turns.
import browser
import math { tau }

import ../camera { Lens, Pixel }
import ../space { up }
import ../water { Water }
import ./color { Color, mist, rgb, scatter }
import ./strokes { Pen, add_blade }

// The water is painted out to this far behind the nest.
const shore_distance = 128.0

const tree_green = rgb(112, 138, 122)

pub fn shore_line(lens: Lens, water: Water) -> F64 {
  lens.project(up(water.level) - lens.near * shore_distance).y
}

// Where something is across the canvas, if it's `share` of the way round the horizon.
fn across(lens: Lens, share: F64) -> F64 {
  lens.middle.x
    + space.turn_between(share * tau, space.bearing_to(lens.near)) * lens.middle.scale * 70.0
}

pub fn sun_column(lens: Lens) -> F64 { across(lens, 0.84) }

// `is_mirrored` paints the shore's reflection, upside down and faint.
pub fn paint(pen: Pen, lens: Lens, water: Water, is_mirrored: Bool = false) {
  line = shore_line(lens, water)
  pen.save()
  pen.translate(0, line)
  if is_mirrored {
    pen.scale(1, -0.8)
    pen.global_alpha = 0.2
  } else {
    paint_sky(pen, lens, line)
  }

  paint_trees(pen, lens, 1.0, 11.0, mist.mix(tree_green, 0.24))
  paint_trees(pen, lens, 2.0, 6.5, mist.mix(tree_green, 0.45))
  paint_reed_bed(pen, lens, water.time)
  pen.restore()
}

fn paint_sky(pen: Pen, lens: Lens, line: F64) {
  unit = lens.middle.scale
  sky = pen.create_linear_gradient(0, -34.0 * unit, 0, 0)
  sky.add_color_stop(0, "#b4cfd0")
  sky.add_color_stop(0.6, "#f6dfbc")
  sky.add_color_stop(1, "#fbd5a4")
  pen.fill_style = sky
  pen.fill_rect(0, -line, lens.width, line + 1.0)

  (x, y) = (sun_column(lens), -12.0 * unit)
  sun = pen.create_radial_gradient(x, y, 0, x, y, 36.0 * unit)
  sun.add_color_stop(0.085, "#fffdf2")
  sun.add_color_stop(0.1, "#fff3d0cc")
  sun.add_color_stop(1, "#ffe6b400")
  pen.fill_style = sun
  pen.fill_rect(0, -line, lens.width, line + 1.0)
}

fn paint_trees(pen: Pen, lens: Lens, salt: F64, tallest: F64, color: Color) {
  unit = lens.middle.scale
  pen.fill_style = color.css()
  pen.begin_path()
  for i in 0..260 {
    share = F64(i) / 260.0
    x = across(lens, share)
    if not (-40.0 < x < lens.width + 40.0) { continue }
    wood = 0.55 + 0.3 * (share * tau * 7.0 + salt * 4.0).sin() + 0.15 * (share * tau * 19.0).sin()
    crown = unit * (1.1 + 1.1 * scatter(i, salt))
    top = max(unit * tallest * wood * (0.8 + 0.3 * scatter(i, salt + 7.0)), 2.0 * crown)
    pen.move_to(x - crown, 0)
    pen.arc(x, crown - top, crown, tau / 2.0, tau)
    pen.line_to(x + crown, 0)
  }

  pen.fill()
}

fn paint_reed_bed(pen: Pen, lens: Lens, time: F64) {
  unit = lens.middle.scale
  pen.fill_style = mist.mix(rgb(140, 132, 76), 0.6).css()
  pen.begin_path()
  for i in 0..1100 {
    share = F64(i) / 1100.0
    x = across(lens, share)
    if not (-10.0 < x < lens.width + 10.0) { continue }
    height = unit * (2.2 + 1.2 * (share * tau * 11.0).sin() + 2.0 * scatter(i, 3.0))
    lean = height * (0.3 * scatter(i, 4.0) - 0.1 + 0.04 * (time + share * 90.0).sin())
    add_blade(pen, Pixel { x, y: 0.5 }, Pixel { x: x + lean, y: -height }, 0.5 * unit)
  }

  pen.fill()
}
