// Small strokes that the scenery shares.
import browser
import math { tau }

import ../camera { Lens, Pixel }
import ../space { Point }

pub type Pen = CanvasRenderingContext2D

// Begins a path round a circle that lies flat, as the eye sees it.
pub fn level_circle(
  pen: Pen,
  lens: Lens,
  middle: Point,
  radius: F64,
  from: F64 = 0.0,
  to: F64 = tau,
) {
  seen = lens.project(middle)
  squash = (lens.eye - middle).normalize_or_zero().z.abs()
  pen.begin_path()
  pen.ellipse(seen.x, seen.y, radius * seen.scale, radius * seen.scale * squash, 0, from, to)
}

// Begins a path through some points.
pub fn trace_line(pen: Pen, lens: Lens, points: [Point]) {
  pen.begin_path()
  for place in points {
    seen = lens.project(place)
    pen.line_to(seen.x, seen.y)
  }
}

// Adds a blade to the path. It's `width` wide at its root, and curves to a point.
pub fn add_blade(pen: Pen, root: Pixel, tip: Pixel, width: F64) {
  bend = root.y + (tip.y - root.y) * 0.65
  pen.move_to(root.x - width / 2.0, root.y)
  pen.quadratic_curve_to(root.x - width / 2.0, bend, tip.x, tip.y)
  pen.quadratic_curve_to(root.x + width / 2.0, bend, root.x + width / 2.0, root.y)
}
