// What shows the lake's changes: the depth post, the rain that raises it, and rings on the water.
import browser

import ../camera { Lens }
import ../ripples { Ripple, ripple_seconds }
import ../space { Point, around, point, ramp, up }
import ../water { Water }
import ./color { rgb, scatter }
import ./model { Model }
import ./strokes { Pen, level_circle }
import ./surface { afloat }

const post_foot = point(56.0, 74.0, 0.0)
const post_marks = 18

// The post is banded every 5 cm, and each figure stands on its own line.
pub fn add_depth_post(edit model: Model) {
  for mark in 0..post_marks {
    (low, high) = (post_foot + up(5.0 * F64(mark)), post_foot + up(5.0 * F64(mark + 1)))
    (left, middle, right) =
      (model.lens.right * -2.8, model.lens.right * -1.4, model.lens.right * 2.8)
    board = rgb(244, 238, 222).mix(rgb(40, 90, 80), ramp(model.water.level - low.z, 4.0, 30.0))
    band = if mark % 2 == 0 { board.mix(rgb(176, 56, 40), board.r / 244.0) } else { board }
    model.facet([low + left, low + middle, high + middle, high + left], band)
    model.facet([low + middle, low + right, high + right, high + middle], board)
    if mark % 2 == 0 and low.z > model.water.level - 2.0 {
      model.label(
        low + model.lens.right * 0.7 + up(1.7),
        "{5 * mark}",
        2.7,
        rgb(44, 48, 46),
        lift: 2.0,
      )
    }
  }
}

// It rains while the lake is rising, and eases off as that gets to its new depth.
fn rainfall(water: Water) -> F64 { ramp(F64(water.wanted_depth) - water.level, 0.0, 5.0) }

pub fn paint_ripples(pen: Pen, lens: Lens, water: Water, ripples: [Ripple]) {
  for ripple in ripples {
    paint_ring(
      pen,
      lens,
      afloat(water, ripple.place),
      ripple.size,
      (water.time - ripple.born) / ripple_seconds,
    )
  }

  for i in 0..(90.0 * rainfall(water)).to_int_clamped(0, 90) {
    falls = water.time * 1.5 + scatter(i, 1.0)
    place = around(7.0 * scatter(i, falls.floor()), 120.0 * scatter(i, falls.floor() + 0.5).sqrt())
    paint_ring(pen, lens, afloat(water, place), 6.0, falls.floor_mod(1.0))
  }
}

// `age` goes from 0 to 1.
fn paint_ring(pen: Pen, lens: Lens, place: Point, size: F64, age: F64) {
  pen.stroke_style = rgb(240, 246, 228).faded(0.45 * (1.0 - age) * (1.0 - age))
  pen.line_width = 0.22 * lens.middle.scale
  level_circle(pen, lens, place, size * (0.25 + 0.75 * age.sqrt()))
  pen.stroke()
}

pub fn paint_rain(pen: Pen, lens: Lens, water: Water) {
  strength = rainfall(water)
  if strength == 0.0 { return }
  pen.fill_style = rgb(70, 96, 110).faded(0.22 * strength)
  pen.fill_rect(0, 0, lens.width, lens.height)
  pen.stroke_style = rgb(236, 244, 244).faded(0.35 * strength)
  pen.line_width = 1
  pen.begin_path()
  for i in 0..140 {
    fall = (water.time * (1.3 + scatter(i, 2.0)) + scatter(i, 3.0)).floor_mod(1.0)
    (x, y) = (scatter(i, 4.0) * (lens.width + 100.0) - 100.0 * fall, fall * lens.height)
    pen.move_to(x, y)
    pen.line_to(x - 3.5, y + 26.0)
  }

  pen.stroke()
}
