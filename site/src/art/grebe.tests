import ../camera { Camera, Pixel }
import ../lake { Lake }
import ../water { Water }

fn neck_of(body: Body) -> List<Hoop> {
  (middle, tilt) = body.trunk()
  neck_hoops(Frame(middle, body.heading, tilt), head_frame(body), body.is_diving)
}

fn rim_of(hoop: Hoop, angle: F64) -> Point {
  hoop.middle + hoop.side * angle.sin() + hoop.top * angle.cos()
}

// She has her bill out to one side, as she does to turn the eggs or to settle on them.
fn bent(stance: F64, swing: F64, height: F64) -> Body {
  at = space.up(46.0)
  Body { at, heading: 0.0, bill: at + around(swing, 15.0, height), stance }
}

// It's round and no thicker than when it's held up, and its skin never folds back on itself.
fn expect_slender(neck: [Hoop]) {
  upright = neck_of(Body(space.origin, 0.0))
  for i in 1..neck.size {
    (last, hoop) = (neck[i - 1], neck[i])
    expect hoop.side.length() <= upright[i].side.length() + 1e-9
    expect hoop.top.length().is_near(hoop.side.length(), 1e-9)
    for angle in List.filled_by(14, n => tau * F64(n) / 14.0) {
      expect (rim_of(hoop, angle) - rim_of(last, angle)).dot(hoop.middle - last.middle) > 0.0
    }
  }
}

test "her neck is slender and has no kink, all the while that she really turns her eggs" {
  set_time_limit(120s)
  var lake = Lake(1), steps_seen = 0
  for _ in 0..70 * 60 {
    lake.step()
    if not lake.bird.is_turning or lake.bird.body.stance < 4.9 { continue }
    expect_slender(neck_of(lake.bird.body))
    steps_seen += 1
  }

  expect steps_seen > 6 * 60
}

test "bent to her eggs, her neck is an open arch that holds her head clear of its root" {
  (stance, height) = each((5.0, 2.0), (5.0, 4.0), (0.0, 7.0))
  neck = neck_of(bent(stance, each(-0.9, 0.85), height))
  expect_slender(neck)
  for hoop in neck[neck.size - 5..] {
    for root in neck[..5] { expect (hoop.middle - root.middle).length() > 8.0 }
  }
}

fn is_inside(corners: [Pixel], pixel: Pixel) -> Bool {
  turns = List.filled_by(corners.size, i => {
    (from, to) = (corners[i], corners[(i + 1) % corners.size])
    (to.x - from.x) * (pixel.y - from.y) - (to.y - from.y) * (pixel.x - from.x)
  })

  turns.all(turn => turn >= 0.0) or turns.all(turn => turn <= 0.0)
}

// The color of the last facet that's painted where a place is seen.
fn color_at(model: Model, place: Point) -> Color? {
  pixel = model.lens.project(place)
  model.above.last_where(mark => mark.shape is :facet(corners) and is_inside(corners, pixel))?.color
}

test "from the front and from the side, nothing shows through her bent neck" {
  (stance, height) = each((5.0, 3.0), (0.0, 7.0))
  body = bent(stance, 0.9, height)
  lens = Camera { bearing: each(0.0, -0.8, -pi / 2.0), tilt: each(0.26, 0.46, 1.0) }.lens(
    800.0,
    600.0,
    42.0,
  )
  var whole = Model { lens, water: Water {} }, alone = Model { lens, water: Water {} }
  neck = neck_of(body)
  add(edit whole, body)
  add_neck(edit alone, neck)
  whole.sort()
  alone.sort()

  // This is the stretch between her shoulders and her ruff.
  for i in 2 * 4..12 * 4 {
    middle = neck[i / 4].middle.mix(neck[i / 4 + 1].middle, F64(i % 4) / 4.0 + 0.1)
    for across in [-1.5, -0.9, -0.3, 0.3, 0.9, 1.5] {
      place = middle + lens.right * across
      expect color_at(alone, place) is not none and color_at(whole, place) == color_at(alone, place)
    }
  }
}
