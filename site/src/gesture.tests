import random { Rng }

import ./camera { Camera }
import ./census { Place }
import ./lake { Lake }
import ./scene { Stem }
import ./space { around, point, up }

fn usual_lens() -> Lens { Camera {}.lens(1000.0, 800.0, 42.0) }

// Only two stems are in sight. Stem 1 runs along x, and stem 0 passes under it as the eye sees
// them.
fn crossed_stems() -> Scene {
  var scene = Scene.of(Lake(1))
  under = up(50.0) + usual_lens().forward * 5.0
  scene.stems.truncate(2)
  scene.stems[0].points = [under - up(9.0), under, under + up(9.0)]
  scene.stems[1].points = [point(-15.0, 0.0, 50.0), point(-5.0, 0.0, 50.0), point(15.0, 0.0, 50.0)]
  scene
}

test "where two stems cross, the upper one is picked, at the place that's under the pointer" {
  grip = pick(crossed_stems(), usual_lens(), usual_lens().project(up(50.0)), 8.0)
  expect grip is some(found)
    and found.stem == 1
    and found.segment == 1
    and found.share.is_near(0.25, 0.01)
}

test "a near miss picks a stem, and a wide one doesn't" {
  seen = usual_lens().project(point(10.0, 0.0, 50.0))
  expect pick(crossed_stems(), usual_lens(), Pixel { x: seen.x, y: seen.y + 10.0 }, 8.0)?.stem == 1
  expect pick(crossed_stems(), usual_lens(), Pixel { x: seen.x, y: seen.y + 20.0 }, 8.0) is none
}

test "a press lands on the rim that's under the pointer, and not on open water or the sky" {
  lens = usual_lens()
  on_rim = lens.project(point(15.0, -15.0, 49.0))
  var gesture = begin(:press, crossed_stems(), lens, on_rim, 8.0) else panic("that's the rim")
  expect gesture.intent(lens, on_rim, 42.0) is :press(over)
    and radius_of(over - point(15.0, -15.0, 0.0)) < 0.01
  expect begin(:press, crossed_stems(), lens, Pixel { x: 30.0, y: 700.0 }, 8.0) is none
  expect gesture.intent(lens, Pixel { x: 500.0, y: -5000.0 }, 42.0) == :rest
}

test "a stray that's held high over the nest comes in over its middle" {
  lens = usual_lens()
  var gesture = Gesture.pulling(Grip { stem: 0, segment: 0, share: 0.0 }, point(0.0, -60.0, 42.0))
  var intent = Intent.rest
  for _ in 0..90 { intent = gesture.intent(lens, lens.project(up(70.0)), 42.0) }
  expect intent is :pull(_, toward) and (toward - up(70.0)).length() < 2.0
}

// The canvas is 944 by 800 pixels in a window of 1280 by 800.
test "from the lowest view, a press on top of the near rim puts that part under" {
  set_time_limit(240s)
  var lake = Lake(1)
  for _ in 0..65 * 60 { lake.step() }
  (lens, pixel) = (Camera { tilt: 0.26 }.lens(944.0, 800.0, 42.0), Pixel { x: 472.0, y: 404.0 })
  var gesture = begin(:press, Scene.of(lake), lens, pixel, 7.0) else panic("that's the rim")
  for _ in 0..2 * 60 { lake.step(intent: gesture.intent(lens, pixel, 42.0)) }
  expect lake.hand is :pressing(at, _) and radius_of(at - point(0.0, -21.0, 0.0)) < 2.0
  expect lake.rim().parts[12].height < 0
}

// Only one short stem is in sight, with no bird or egg to hide it. It lies level through `middle`.
fn lay_lone_stem(edit scene: Scene, middle: Point, bearing: F64, place: Place = :nest) {
  half = around(bearing, 4.0)
  scene.stems = [Stem { points: [middle - half, middle + half], radius: 0.5, soak: 0.0, place }]
  (scene.body.at, scene.eggs) = (up(-1000.0), [])
}

fn any_between(edit rng: Rng, low: F64, high: F64) -> F64 { space.mix(low, high, rng.float()) }

fn any_lens(edit rng: Rng, level: F64) -> Lens {
  viewpoint = Camera {
    bearing: any_between(edit rng, 0.0, 6.3),
    tilt: any_between(edit rng, 0.26, 1.0),
    zoom: any_between(edit rng, 0.7, 2.2),
  }

  viewpoint.lens(944.0, 800.0, level)
}

fn Gesture.pressed(edit self, lens: Lens, pixel: Pixel, level: F64) -> Point {
  :press(over) = @intent(lens, pixel, level) else panic("it's pressing")
  over
}

fn try_any_press(edit scene: Scene, edit rng: Rng) {
  level = any_between(edit rng, 30.0, 80.0)
  lens = any_lens(edit rng, level)
  spot = around(any_between(edit rng, 0.0, 6.3), any_between(edit rng, 0.0, 80.0))
  rise = up(any_between(edit rng, -10.0, 22.0))
  scene.water.level = level
  lay_lone_stem(edit scene, spot + rise + up(level), any_between(edit rng, 0.0, 6.3))
  seen = lens.project(spot + rise + up(level))
  pixel = Pixel { x: seen.x, y: seen.y }
  var gesture = begin(:press, scene, lens, pixel, 7.0) else panic("that's a stem")
  first = gesture.pressed(lens, pixel, level)
  expect radius_of(first - spot) < 0.2

  // It keeps under the pointer, at the height of that stem.
  var moving = copy gesture
  aside = spot + around(any_between(edit rng, 0.0, 6.3), 10.0)
  expect radius_of(moving.pressed(lens, lens.project(aside + rise + up(level)), level) - aside)
    < 0.3

  // The lake may rise or fall, and the view may change. A pixel is never as much as 2.5 cm.
  new_level = any_between(edit rng, 30.0, 80.0)
  new_lens = any_lens(edit rng, new_level)
  expect gesture.pressed(new_lens, pixel, new_level) == first
  next = gesture.pressed(new_lens, Pixel { x: pixel.x + 1.0, y: pixel.y + 1.0 }, new_level)
  expect 0.0 < radius_of(next - first) < 2.5
}

test "a press on a stem of the nest comes down there, stays, and follows with no jump" {
  var scene = Scene.of(Lake(1)), rng = random.new(1)
  for _ in 0..5000 { try_any_press(edit scene, edit rng) }
}

test "a press on a stem that isn't in the nest is still aimed at the usual height of the rim" {
  lens = usual_lens()
  var scene = Scene.of(Lake(1))
  lay_lone_stem(
    edit scene,
    point(0.0, -30.0, 42.0),
    0.0,
    place: each(Place.adrift, :sunk, :carried),
  )
  pixel = lens.project(point(0.0, -30.0, 42.0))
  var gesture = begin(:press, scene, lens, pixel, 7.0) else panic("that's near the nest")
  expect lens.project(gesture.pressed(lens, pixel, 42.0) + up(49.0)).y.is_near(pixel.y, 0.01)
}

test "a press that's dragged far off stops at the pool's edge, or at the bank if it began on a stem" {
  lens = usual_lens()
  var scene = Scene.of(Lake(1))
  (place, furthest) = each((Place.adrift, 76.0), (Place.nest, 120.0))
  lay_lone_stem(edit scene, point(0.0, -20.0, 49.0), 0.0, place: place)
  pixel = lens.project(point(0.0, -20.0, 49.0))
  var gesture = begin(:press, scene, lens, pixel, 7.0) else panic("that's near the nest")
  far_off = lens.project(point(0.0, 300.0, 49.0))
  expect radius_of(gesture.pressed(lens, far_off, 42.0)).is_near(furthest, 1e-6)
}

test "a press isn't aimed at a stem that she or an egg hides, even through a gap in the near rim" {
  lens = Camera { tilt: 0.26 }.lens(944.0, 800.0, 42.0)
  var scene = Scene.of(Lake(1))
  is_egg = each(true, false)
  if is_egg { scene.body.at = up(-1000.0) }
  screen = if is_egg { scene.eggs[0].ends.0 } else { scene.body.trunk().0 }
  (pixel, sight) = (lens.project(screen), (screen - lens.eye).normalize_or_zero())

  // The near stem passes just under the pointer, and the far one is right on the line of sight.
  (near, far) = (screen - sight * 20.0 - up(0.9), screen + sight * 20.0)
  scene.stems = [far, near].map(middle => {
    Stem { ..scene.stems[0], points: [middle - lens.right, middle + lens.right], radius: 0.5 }
  })

  var gesture = begin(:press, scene, lens, pixel, 7.0) else panic("that's the nest")
  expect radius_of(gesture.pressed(lens, pixel, 42.0) - near) < 0.2
  scene.stems.truncate(1)
  expect begin(:press, scene, lens, pixel, 7.0) == :pressing(:at_rim_height)
}
