// A great crested grebe in her breeding plumage, posed from where her body and her bill are.
import math { pi, tau }

import ../body { Body }
import ../space { Point, around, ramp }
import ./color { Color, rgb, scatter }
import ./model { Hoop, Model }

const white = rgb(255, 252, 244)
const back_brown = rgb(96, 80, 68)
const flank_buff = rgb(196, 142, 92)
const chestnut = rgb(214, 112, 44)
const black = rgb(40, 32, 32)
const bill_pink = rgb(232, 158, 146)
const foot_olive = rgb(84, 92, 60)

const bill_length = 9.6

// A place with directions of its own, so that a part can be described as it would be at rest.
pub data Frame { origin: Point, forward: Point, left: Point, top: Point }

pub fn Frame.new(origin: Point, heading: F64, pitch: F64) -> Frame {
  (forward, left) = (around(heading, pitch.cos(), pitch.sin()), around(heading + pi / 2.0, 1.0))
  Frame { origin, forward, left, top: forward.cross(left) }
}

pub fn Frame.at(self, forward: F64, left: F64, top: F64) -> Point {
  @origin + @forward * forward + @left * left + @top * top
}

pub fn Frame.hoop(self, forward: F64, top: F64, width: F64, height: F64) -> Hoop {
  Hoop { middle: @at(forward, 0.0, top), side: @left * width, top: @top * height }
}

pub fn add(edit model: Model, body: Body) {
  is_afloat = body.at.z < model.water.level - 3.0
  (middle, tilt) = body.trunk()
  trunk = Frame(middle, body.heading, tilt)
  head = head_frame(body)
  add_trunk(edit model, trunk)
  hoops = neck_hoops(trunk, head, body.is_diving)

  // Bowed toward the eye, her head is so close to her breast that the two would be mixed up.
  nearness = ramp((head.origin - hoops[0].middle).dot(model.lens.near), 0.0, 3.0)
  model.raised = 4.0 * nearness * bow_of(head)
  add_neck(edit model, hoops)
  add_head(edit model, head)
  add_ruff(edit model, head, if body.is_diving { 0.45 } else { 1.0 })
  model.raised = 0.0
  if is_afloat { add_feet(edit model, trunk) } else { add_legs(edit model, trunk, body.at.z) }
}

// The lower her bill is, the more steeply it points down. Close to her breast it points straight
// down, which holds her head clear of her body and leaves room for her neck to arch.
fn head_frame(body: Body) -> Frame {
  held = body.bill - body.at
  stoop = 1.0 - ramp(held.z + 1.6 * max(space.radius_of(held) - 24.0, 0.0), 4.0, 26.0)
  tuck = ramp(space.radius_of(held), 30.0, 18.0) * ramp(held.z, 26.0, 16.0)
  frame = Frame(body.bill, space.bearing_to(held), space.mix(-0.08 - 0.9 * stoop, -1.55, tuck))
  Frame { ..frame, origin: frame.at(-bill_length, 0.0, 0.0) }
}

// This goes from 0 when she looks ahead to 1 when she looks down.
fn bow_of(head: Frame) -> F64 { ramp(-head.forward.z, 0.1, 0.9) }

// How wide and how deep her body is, from 0 at her tail to 1 at her breast.
fn girth_at(along: F64) -> (F64, F64) {
  round = max((pi * along.pow(1.12)).sin(), 0.0).pow(0.56)
  (8.4 * round, 6.0 * round)
}

fn spine_at(along: F64) -> (F64, F64) { (31.0 * along - 17.0, 2.2 * (1.0 - ramp(along, 0.0, 0.4))) }

fn add_trunk(edit model: Model, trunk: Frame) {
  hoops = List.filled_by(19, i => {
    along = 0.5 - 0.5 * (pi * F64(i) / 18.0).cos()
    ((forward, top), (width, height)) = (spine_at(along), girth_at(along))
    trunk.hoop(forward, top, width, height)
  })

  model.skin(hoops, 22, (along, top) => {
    mottle = scatter((along * 97.0).to_int_clamped(0, 97), top)
    side = white.mix(
      flank_buff,
      ramp(top, -0.6, -0.05) * (1.0 - ramp(along, 0.58, 0.78)) * (0.8 + 0.3 * mottle),
    )
    side.mix(back_brown, ramp(top - 0.9 * ramp(along, 0.6, 0.95), 0.1, 0.5))
  })

  for side in [-1.0, 1.0] { add_wing(edit model, trunk, side) }
}

// A folded wing is rows of long feathers that overlap toward the tail.
fn add_wing(edit model: Model, trunk: Frame, side: F64) {
  for row in 0..4 {
    for rank in 0..5 {
      angle = side * (0.15 + 0.29 * F64(row))
      root = 0.8 - 0.115 * F64(rank) - 0.04 * F64(row % 2)
      corners = [
        on_back(trunk, root, angle, 0.2),
        on_back(trunk, root - 0.13, angle - 0.17, 0.5),
        on_back(trunk, root - 0.27, angle, 0.9),
        on_back(trunk, root - 0.13, angle + 0.17, 0.5),
      ]

      if not model.faces_eye(corners[0], corners[0] - on_back(trunk, root, angle, -1.0)) {
        continue
      }

      shade = 0.78 + 0.1 * F64(row) + 0.3 * scatter(row * 5 + rank, side)
      model.facet(corners, back_brown * shade, lift: 1.6 - 0.1 * F64(rank))
    }
  }
}

fn on_back(trunk: Frame, along: F64, angle: F64, proud: F64) -> Point {
  ((forward, top), (width, height)) = (spine_at(along), girth_at(along))
  trunk.at(forward, (width + proud) * angle.sin(), top + (height + proud) * angle.cos())
}

// The dark stripe down the back of her neck runs into her black crown.
fn add_neck(edit model: Model, hoops: [Hoop]) {
  at_head = model.raised
  for row in 1..hoops.size {
    along = F64(row) / F64(hoops.size - 1)
    stripe = back_brown.mix(black, ramp(along, 0.6, 1.0))

    // Its root is painted over her shoulders, whose feathers would otherwise show through it.
    model.raised = space.mix(2.0, at_head, ramp(along, 0.3, 0.7))
    model.skin(hoops[row - 1..=row], 14, (_, top) => white.mix(stripe, ramp(top, 0.0, 0.75)))
  }
}

// Her neck is a curve that leaves her shoulders upward, and comes into the back of her head. As she
// bows it becomes an arch, which is only as high as it can be without a kink.
fn neck_hoops(trunk: Frame, head: Frame, is_diving: Bool) -> List<Hoop> {
  bow = bow_of(head)
  (base, nape) = (trunk.at(8.6 + 1.4 * bow, 0.0, 0.6), head.at(-0.8, 0.0, -0.6))
  (climb, aside) = (nape.z - base.z, (nape - base).dot(trunk.left).abs())
  rising = if is_diving {
    trunk.at(14.0, 0.0, 1.0)
  } else {
    trunk.at(13.0, 0.0, 7.5).mix(trunk.at(12.8, 0.0, 6.5 + 0.35 * climb + 0.5 * aside), bow)
  }

  arriving =
    head.at(-3.5 - 3.5 * bow, 0.0, -2.0 * bow).mix(head.at(-3.5, 0.0, -6.0), ramp(climb, 4.0, 18.0))
  var hoops = List<Hoop>(), side = trunk.left
  for i in 0..=20 {
    along = F64(i) / 20.0
    bend = rising.mix(arriving, along)
    (from, to) =
      (base.mix(rising, along).mix(bend, along), bend.mix(arriving.mix(nape, along), along))
    girth = 1.85 + space.mix(2.7, 1.2, bow) * (1.0 - along).powi(4)

    // Each hoop lies square to the curve, and turns a little from the last one toward her head.
    top = (to - from).cross(side.mix(head.left, 0.4 * along)).normalize_or_zero()
    side = top.cross(to - from).normalize_or_zero()
    hoops.push(Hoop { middle: from.mix(to, along), side: side * girth, top: top * girth })
  }

  hoops
}

fn add_head(edit model: Model, head: Frame) {
  skull = List.filled_by(11, i => {
    angle = pi * F64(i) / 11.0
    girth = 2.45 * angle.sin() * (1.0 + 0.2 * angle.cos())
    head.hoop(0.6 - 4.0 * angle.cos(), 0.25 * angle.sin(), girth * 0.88, girth)
  })

  model.skin(
    skull,
    16,
    (along, top) => white
      .mix(chestnut, ramp(along, 0.55, 0.45))
      .mix(black, max(ramp(top, 0.5, 0.7), ramp(along, 0.35, 0.25))),
  )
  bill = List.filled_by(5, i => {
    girth = 0.85 * (1.0 - F64(i) / 4.0).pow(0.7)
    head.hoop(space.mix(3.8, bill_length, F64(i) / 4.0), 0.0, girth * 0.8, girth)
  })

  model.skin(bill, 8, (_, top) => bill_pink.mix(back_brown, 0.6 * ramp(top, 0.5, 1.0)))
  for side in [-1.0, 1.0] {
    eye = head.at(1.5, 1.85 * side, 0.75)
    if not model.faces_eye(eye, head.left * side + head.top * 0.3 + head.forward * 0.3) { continue }
    model.facet(
      [eye + head.top * 0.14, head.at(4.3, 0.7 * side, 0.05), eye - head.top * 0.14],
      black,
      lift: 1.0,
    )
    model.dot(eye, 0.44, rgb(206, 34, 34), lift: 1.5)
    model.dot(eye, 0.19, black, lift: 1.6)
  }
}

// The ruff fans out behind her cheeks, and the crest stands in two tufts. She sleeks both to dive.
fn add_ruff(edit model: Model, head: Frame, flare: F64) {
  for i in 0..22 {
    angle = 0.16 * tau + 0.68 * tau * F64(i) / 21.0
    length = flare * (2.3 + 0.7 * scatter(i, 5.0))
    roots = [-0.16, 0.16].map(by => on_ruff(head, angle + by, 2.0, -0.1))
    middles = [-0.16, 0.16].map(by => on_ruff(head, angle + by, 2.0 + 0.6 * length, -2.2))
    model.facet(
      [roots[0], middles[0], middles[1], roots[1]],
      chestnut * (0.85 + 0.25 * scatter(i, 6.0)),
      lift: 0.6,
    )
    model.facet(
      [middles[0], on_ruff(head, angle, 2.0 + length, -4.4), middles[1]],
      black.mix(chestnut, 0.12),
      lift: 0.6,
    )
  }

  for side in [-1.0, 1.0] {
    for i in 0..4 {
      fan = F64(i)
      tip = head.at(-2.0 - 1.1 * fan, side * (2.4 - 0.2 * fan), 2.2 + flare * (3.9 - 0.6 * fan))
      model.facet(
        [
          head.at(1.6 - fan * 0.7, side * 0.3, 2.2),
          tip,
          head.at(-0.8 - fan * 0.6, side * 1.3, 1.8),
        ],
        black,
      )
    }
  }
}

fn on_ruff(head: Frame, angle: F64, radius: F64, forward: F64) -> Point {
  head.at(forward, 0.85 * radius * angle.sin(), radius * angle.cos())
}

// Her legs are set far back, and each toe is a paddle.
fn add_feet(edit model: Model, trunk: Frame) {
  for side in [-1.0, 1.0] {
    kick = (model.water.time * 7.0 + side * pi / 2.0).sin()
    ankle = trunk.at(-15.0 + 3.0 * kick, 7.5 * side, -6.0)
    model.stick(trunk.at(-11.0, 4.0 * side, -3.0), ankle, 0.6, foot_olive)
    for toe in [-1.0, 0.0, 1.0] {
      tip = ankle
        + trunk.forward * (2.0 * kick - 4.5)
        + trunk.left * (side + 2.2 * toe)
        - trunk.top * 2.0
      middle = ankle.mix(tip, 0.65)
      model.facet([ankle, middle + trunk.left * 0.9, tip, middle - trunk.left * 0.9], foot_olive)
    }
  }
}

fn add_legs(edit model: Model, trunk: Frame, floor: F64) {
  for side in [-1.0, 1.0] {
    foot = space.at_height(trunk.at(-6.0, 5.5 * side, 0.0), floor + 0.5)
    model.stick(trunk.at(-9.0, 4.0 * side, -3.5), foot, 0.65, foot_olive)
  }
}
