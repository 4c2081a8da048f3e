// The lake's bed and what lives on it. The deeper the water is, the less of it shows.
import browser
import math { tau }

import ../camera { Lens }
import ../space { Point, around, up }
import ../water { Water }
import ./color { deep_water, rgb, scatter }
import ./model { Hoop, Model }
import ./strokes { Pen, add_blade, level_circle }

const silt = rgb(132, 142, 92)
const fish_girths: List<F64> = [0.0, 0.7, 1.0, 0.85, 0.5, 0.2]

pub fn paint(pen: Pen, lens: Lens, water: Water) {
  clarity = (-water.level / 55.0).exp()
  middle = lens.project(space.origin)
  light =
    pen.create_radial_gradient(middle.x, middle.y, 0, middle.x, middle.y, 105.0 * middle.scale)
  light.add_color_stop(0, deep_water.mix(silt, clarity * 0.75).css())
  light.add_color_stop(1, deep_water.css())
  pen.fill_style = light
  pen.fill_rect(0, 0, lens.width, lens.height)

  paint_pebbles(pen, lens, clarity)
  paint_dapples(pen, lens, water.time, clarity)
  paint_weed(pen, lens, water.time, clarity)

  // The nest's shadow is built up in layers, to blur its edge.
  pen.fill_style = deep_water.faded(0.07)
  for i in 0..8 {
    level_circle(pen, lens, space.origin, 18.0 + 2.5 * F64(i))
    pen.fill()
  }
}

// The places of a sunflower's seeds, which are even without being in rows.
fn strewn(number: Int, spacing: F64, salt: F64) -> Point {
  around(F64(number) * 2.4 + salt, spacing * (F64(number) + 3.0 * scatter(number, salt)).sqrt())
}

fn paint_pebbles(pen: Pen, lens: Lens, clarity: F64) {
  for i in 0..130 {
    pebble = rgb(20, 50, 48).mix(rgb(176, 180, 136), scatter(i, 2.0))
    pen.fill_style = pebble.faded(clarity * (0.6 - F64(i) / 260.0))
    level_circle(pen, lens, strewn(i, 9.0, 1.0), 0.7 + 2.4 * scatter(i, 3.0).powi(3))
    pen.fill()
  }
}

fn paint_dapples(pen: Pen, lens: Lens, time: F64, clarity: F64) {
  for i in 0..60 {
    phase = time * 0.8 + tau * scatter(i, 4.0)
    pen.fill_style =
      rgb(214, 232, 170).faded(clarity * (0.09 + 0.08 * phase.sin()) * (1.0 - F64(i) / 60.0))
    level_circle(
      pen,
      lens,
      strewn(i, 13.0, 5.0) + around(phase * 0.6, 2.5),
      7.0 + 2.0 * phase.cos(),
    )
    pen.fill()
  }
}

fn paint_weed(pen: Pen, lens: Lens, time: F64, clarity: F64) {
  pen.fill_style = deep_water.mix(rgb(84, 150, 84), clarity).faded(0.75)
  pen.begin_path()
  for tuft in 2..20 {
    root = strewn(tuft, 24.0, 6.0)
    for blade in 0..6 {
      number = tuft * 6 + blade
      sway = around(F64(number) * 2.4, 5.0) + lens.right * (2.0 * (time * 0.9 + F64(tuft)).sin())
      seen = lens.project(root + around(F64(number) * 2.4, 1.5))
      add_blade(
        pen,
        seen,
        lens.project(root + sway + up(8.0 + 11.0 * scatter(number, 7.0))),
        0.8 * seen.scale,
      )
    }
  }

  pen.fill()
}

// A few young roach circle under the nest.
pub fn add_fish(edit model: Model) {
  for i in 0..6 {
    time = model.water.time
    bearing = time * -0.16 + 0.13 * F64(i) + 0.06 * (time * 0.7 + F64(i) * 2.0).sin() - 0.9
    nose = around(bearing, 43.0 + 14.0 * scatter(i, 8.0), 9.0 + 9.0 * scatter(i, 9.0))
    (back, side) = (around(bearing + tau / 4.0, 1.0), around(bearing, 1.0))
    body = List.filled_by(fish_girths.size, n => Hoop {
      middle: nose + back * (1.3 * F64(n)),
      side: side * (0.5 * fish_girths[n]),
      top: up(fish_girths[n]),
    })

    model.skin(body, 6, (_, top) => rgb(226, 232, 220).mix(rgb(96, 122, 104), top))
    fin = nose + back * 8.4 + side * (0.8 * (time * 9.0 + F64(i)).sin())
    model.facet([nose + back * 6.0, fin + up(1.2), fin - up(1.2)], rgb(214, 110, 70))
  }
}
