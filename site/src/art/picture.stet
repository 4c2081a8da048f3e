// Paints a frame: what's under the water, then its surface, and then what's above it.
import browser
import math { tau }

import ../camera { Lens, Pixel }
import ../rim { PartId }
import ../ripples { Ripple }
import ../scene { Scene }
import ./bed
import ./color { Color }
import ./grebe
import ./hatchling
import ./model { Mark, Model }
import ./nest
import ./strokes { Pen }
import ./overlay
import ./shore
import ./surface
import ./weather

pub fn paint(
  pen: Pen,
  lens: Lens,
  scene: Scene,
  ripples: [Ripple],
  is_diagram: Bool,
  red_part: PartId?,
) {
  var model = Model { lens, water: scene.water }
  for id, stem in scene.stems { nest.add_stem(edit model, id, stem, is_diagram) }
  for id, reed in scene.reeds { nest.add_reed(edit model, id, reed) }
  for egg in scene.eggs { nest.add_egg(edit model, egg) }
  for place in scene.contacts { nest.add_contact(edit model, place) }
  if red_part is some(id) { nest.add_part_mark(edit model, id, scene.rim.parts[id]) }
  grebe.add(edit model, scene.body)
  for number, chick in scene.chicks { hatchling.add(edit model, number, chick) }
  bed.add_fish(edit model)
  weather.add_depth_post(edit model)
  model.sort()

  bed.paint(pen, lens, scene.water)
  paint_marks(pen, model.below, is_sunlit: false)
  surface.paint(pen, lens, scene)
  weather.paint_ripples(pen, lens, scene.water, ripples)
  shore.paint(pen, lens, scene.water)
  paint_marks(pen, model.above, is_sunlit: true)
  weather.paint_rain(pen, lens, scene.water)
  overlay.paint(pen, lens, scene)
}

fn paint_marks(pen: Pen, marks: [Mark], is_sunlit: Bool = true) {
  pen.line_cap = :round
  pen.line_join = :round
  for mark in marks {
    match mark.shape {
      :stick(from, to, width) if is_sunlit => paint_lit_stick(pen, from, to, width, mark.color)
      :stick(from, to, width) => stroke(pen, from, to, 0.0, width, mark.color)
      :facet(corners) => paint_facet(pen, corners, mark.color)
      :label(middle, text, size) => paint_label(pen, middle, text, size, mark.color)
      :dot(middle, radius) => paint_dot(pen, middle, radius, mark.color)
      :oval(middle, length, width, angle) =>
        paint_oval(pen, middle, (length, width), angle, mark.color)
    }
  }
}

// The shaded side has square ends, which can't blot the light on the stem's next piece.
fn paint_lit_stick(pen: Pen, from: Pixel, to: Pixel, width: F64, color: Color) {
  pen.line_cap = :butt
  stroke(pen, from, to, 0.0, width, color * 0.56)
  pen.line_cap = :round
  stroke(pen, from, to, width * 0.14, width * 0.62, color)
}

fn stroke(pen: Pen, from: Pixel, to: Pixel, shift: F64, width: F64, color: Color) {
  pen.stroke_style = color.css()
  pen.line_width = width
  pen.begin_path()
  pen.move_to(from.x - shift, from.y - shift)
  pen.line_to(to.x - shift, to.y - shift)
  pen.stroke()
}

// The outline hides the hairline gap between one facet and the next.
fn paint_facet(pen: Pen, corners: [Pixel], color: Color) {
  style = color.css()
  pen.fill_style = style
  pen.stroke_style = style
  pen.line_width = 0.8
  pen.begin_path()
  for corner in corners { pen.line_to(corner.x, corner.y) }
  pen.close_path()
  pen.fill()
  pen.stroke()
}

fn paint_dot(pen: Pen, middle: Pixel, radius: F64, color: Color) {
  pen.fill_style = color.css()
  pen.begin_path()
  pen.arc(middle.x, middle.y, radius, 0, tau)
  pen.fill()
}

fn paint_oval(pen: Pen, middle: Pixel, radii: (F64, F64), angle: F64, color: Color) {
  (x, y) = (middle.x - radii.1 * 0.3, middle.y - radii.1 * 0.5)
  sheen = pen.create_radial_gradient(x, y, radii.1 * 0.2, x, y, radii.0 * 1.45)
  sheen.add_color_stop(0, color.css())
  sheen.add_color_stop(0.55, color.shaded(0.35).css())
  sheen.add_color_stop(1, (color.shaded(1.0) * 0.72).css())
  pen.fill_style = sheen
  pen.begin_path()
  pen.ellipse(middle.x, middle.y, radii.0, radii.1, angle, 0, tau)
  pen.fill()
}

fn paint_label(pen: Pen, middle: Pixel, text: Str, size: F64, color: Color) {
  pen.fill_style = color.css()
  pen.font = "600 {size.to_fixed(0)}px system-ui, sans-serif"
  pen.text_align = :center
  pen.text_baseline = :middle
  pen.fill_text(text, middle.x, middle.y)
}
