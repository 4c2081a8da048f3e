// Paints a frame: what's under the water, then its surface, and then what's above it.
import browser

import ../camera { Lens, Pixel }
import ../scene { Scene }
import ./color { Color, deep_water }
import ./model { Mark, Model }
import ./nest

pub fn paint(pen: CanvasRenderingContext2D, lens: Lens, scene: Scene) {
  var model = Model { lens, water: scene.water }
  for id, stem in scene.stems { nest.add_stem(edit model, id, stem) }
  for id, reed in scene.reeds { nest.add_reed(edit model, id, reed) }
  for egg in scene.eggs { nest.add_egg(edit model, egg) }
  model.sort()

  pen.fill_style = deep_water.css()
  pen.fill_rect(0, 0, lens.width, lens.height)
  paint_marks(pen, model.below, is_sunlit: false)
  paint_marks(pen, model.above, is_sunlit: true)
}

fn paint_marks(pen: CanvasRenderingContext2D, marks: [Mark], is_sunlit: Bool = true) {
  pen.line_cap = :round
  pen.line_join = :round
  for mark in marks {
    match mark.shape {
      :stick(from, to, width) if is_sunlit => paint_lit_stick(pen, from, to, width, mark.color)
      :stick(from, to, width) => stroke(pen, from, to, 0.0, width, mark.color)
      :facet(corners) => paint_facet(pen, corners, mark.color)
    }
  }
}

// The shaded side has square ends, which can't blot the light on the stem's next piece.
fn paint_lit_stick(
  pen: CanvasRenderingContext2D,
  from: Pixel,
  to: Pixel,
  width: F64,
  color: Color,
) {
  pen.line_cap = :butt
  stroke(pen, from, to, 0.0, width, color * 0.56)
  pen.line_cap = :round
  stroke(pen, from, to, width * 0.14, width * 0.62, color)
}

fn stroke(
  pen: CanvasRenderingContext2D,
  from: Pixel,
  to: Pixel,
  shift: F64,
  width: F64,
  color: Color,
) {
  pen.stroke_style = color.css()
  pen.line_width = width
  pen.begin_path()
  pen.move_to(from.x - shift, from.y - shift)
  pen.line_to(to.x - shift, to.y - shift)
  pen.stroke()
}

// The outline hides the hairline gap between one facet and the next.
fn paint_facet(pen: CanvasRenderingContext2D, corners: [Pixel], color: Color) {
  style = color.css()
  pen.fill_style = style
  pen.stroke_style = style
  pen.line_width = 0.8
  pen.begin_path()
  for corner in corners { pen.line_to(corner.x, corner.y) }
  pen.close_path()
  pen.fill()
  pen.stroke()
}
