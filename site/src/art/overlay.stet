// What's drawn for the watcher and isn't in the lake: the hand, and a stem's chain.
import browser
import math { tau }

import ../camera { Lens, Pixel }
import ../scene { Scene }
import ../space { up }
import ./color { rgb }
import ./strokes { Pen, level_circle, trace_line }

const chalk = "#fffdf2"
const chain_color = "#ffe45c"
const outline = rgb(10, 40, 44)

pub fn paint(pen: Pen, lens: Lens, scene: Scene) {
  paint_chain(pen, lens, scene)
  paint_hand(pen, lens, scene)
}

// The chain shows through whatever lies over it. The stem that's being watched is painted last.
fn paint_chain(pen: Pen, lens: Lens, scene: Scene) {
  watched = scene.watched else return
  for stem in reverse scene.chain {
    if stem == watched { continue }
    trace_line(pen, lens, scene.stems[stem].points)
    stroke_boldly(pen, chain_color, 0.45 * lens.middle.scale)
  }

  trace_line(pen, lens, scene.stems[watched].points)
  stroke_boldly(pen, chalk, 0.75 * lens.middle.scale)
}

fn stroke_boldly(pen: Pen, color: Str, width: F64) {
  pen.stroke_style = outline.faded(0.6)
  pen.line_width = width + 2.5
  pen.stroke()
  pen.stroke_style = color
  pen.line_width = width
  pen.stroke()
}

fn paint_hand(pen: Pen, lens: Lens, scene: Scene) {
  match scene.hand {
    :away => return
    :pulling(grip, at) => {
      trace_line(pen, lens, [scene.place_of(grip), at])
      stroke_boldly(pen, chalk, 1.2)
      paint_ring(pen, lens.project(at))
    }
    :pressing(at, _) => {
      palm = at + up(4.0)
      level_circle(pen, lens, palm, 8.0)
      pen.fill_style = "#fffdf240"
      pen.fill()
      stroke_boldly(pen, chalk, 1.5)
      (tip, barb) = (palm + up(1.0), lens.right * 2.2)
      trace_line(pen, lens, [tip + up(13.0), tip, tip + barb + up(3.0), tip, tip - barb + up(3.0)])
      stroke_boldly(pen, chalk, 2.5)
    }
  }
}

pub fn paint_ring(pen: Pen, middle: Pixel) {
  pen.begin_path()
  pen.arc(middle.x, middle.y, 8, 0, tau)
  stroke_boldly(pen, chalk, 2.0)
}
