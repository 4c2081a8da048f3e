// A grebe chick, with its striped head, and the shell that it breaks out of.
import math { pi }

import ../chick { Chick, hatching_steps }
import ../space { Point, around, ramp, up }
import ./color { Color, rgb }
import ./grebe { Frame }
import ./model { Hoop, Model }
import ./nest { hatching_lift, shell }

const down = rgb(176, 166, 150)
const white = rgb(255, 252, 244)
const black = rgb(34, 28, 28)
const bill_pink = rgb(240, 196, 180)
const bare_red = rgb(222, 60, 48)

pub fn add(edit model: Model, number: Int, chick: Chick) {
  // This goes from 0 as the shell parts to 1 once it's out.
  out = if chick.doing is :hatching(steps) { F64(steps) / F64(hatching_steps) } else { 1.0 }
  model.raised = if chick.doing is :hatching(_) { hatching_lift } else { 2.5 }
  frame = Frame(chick.at + up(1.0 + 0.6 * (1.0 - out)), chick.heading, 0.15)
  size = 0.6 + 0.4 * ramp(out, 0.1, 0.8)
  model.skin(
    ball(frame, 2.9 * size, 1.9 * size),
    18,
    (_, top) => striped(top, 9.0, down, black.mix(down, 0.3)).mix(white, ramp(top, 0.0, -0.5)),
  )

  rise = ramp(out, 0.15, 0.7)
  glance = 0.6 * (model.water.time * 1.7 + 2.0 * F64(number)).sin()
  head = Frame(frame.at(2.0 * rise, 0.0, 3.3 * rise), chick.heading + glance, 0.0)
  add_head(edit model, frame.at(1.5 * rise, 0.0, 0.6), head, size)
  if out < 1.0 { add_shell(edit model, chick, out) }
  model.raised = 0.0
}

// Hoops round a ball that's drawn out along the frame.
fn ball(frame: Frame, length: F64, girth: F64) -> List<Hoop> {
  List.filled_by(7, i => {
    angle = pi * F64(i) / 6.0
    frame.hoop(-length * angle.cos(), 0.0, girth * angle.sin(), girth * angle.sin())
  })
}

// The stripes run from bill to tail, and there are `count` from its top round to its underside.
fn striped(top: F64, count: F64, light: Color, dark: Color) -> Color {
  if (top.clamp(-1.0, 1.0).acos() * count).sin() > 0.0 { dark } else { light }
}

fn add_head(edit model: Model, shoulders: Point, head: Frame, size: F64) {
  neck = [shoulders, head.origin].map(middle => Hoop {
    middle,
    side: head.left * (0.85 * size),
    top: head.forward * (0.85 * size),
  })

  model.skin(neck, 14, (_, top) => striped(top, 7.0, white, black))
  model.skin(ball(head, 1.7 * size, 1.35 * size), 18, (_, top) => striped(top, 9.0, white, black))

  bill = [head.hoop(1.4 * size, -0.2, 0.45, 0.5), head.hoop(3.1 * size, -0.35, 0.0, 0.0)]
  model.skin(bill, 6, (_, _) => bill_pink)
  model.dot(head.at(0.5 * size, 0.0, 1.3 * size), 0.3, bare_red, lift: 0.5)
  for side in [-1.0, 1.0] {
    eye = head.at(0.8 * size, 1.1 * side * size, 0.3)
    if model.faces_eye(eye, head.left * side) { model.dot(eye, 0.26, black, lift: 1.0) }
  }
}

// The two halves fall apart, and crumble away.
fn add_shell(edit model: Model, chick: Chick, out: F64) {
  left = 1.0 - ramp(out, 0.65, 1.0)
  for side in [-1.0, 1.0] {
    axis = around(chick.heading, side)
    frame = Frame(
      chick.at + up(2.0 * left) + axis * (0.15 + 2.4 * ramp(out, 0.0, 0.5)),
      space.bearing_to(axis),
      -0.6 * ramp(out, 0.1, 0.6),
    )

    half = ball(frame, 2.9 * left, 2.05 * left)[3..]
    model.dot(frame.origin, 1.7 * left, shell * 0.75, lift: -2.0)
    model.skin(half, 14, (_, _) => shell)
  }
}
