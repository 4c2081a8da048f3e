import ./camera { Camera }
import ./lake { Lake }
import ./space { point, up }

fn usual_lens() -> Lens { Camera {}.lens(1000.0, 800.0, 42.0) }

// Only two stems are in sight. Stem 1 runs along x, and stem 0 passes under it as the eye sees
// them.
fn crossed_stems() -> Scene {
  var scene = Scene.of(Lake(1))
  under = up(50.0) + usual_lens().forward * 5.0
  scene.stems.truncate(2)
  scene.stems[0].points = [under - up(9.0), under, under + up(9.0)]
  scene.stems[1].points = [point(-15.0, 0.0, 50.0), point(-5.0, 0.0, 50.0), point(15.0, 0.0, 50.0)]
  scene
}

test "where two stems cross, the upper one is picked, at the place that's under the pointer" {
  grip = pick(crossed_stems(), usual_lens(), usual_lens().project(up(50.0)), 8.0)
  expect grip is some(found)
    and found.stem == 1
    and found.segment == 1
    and found.share.is_near(0.25, 0.01)
}

test "a near miss picks a stem, and a wide one doesn't" {
  seen = usual_lens().project(point(10.0, 0.0, 50.0))
  expect pick(crossed_stems(), usual_lens(), Pixel { x: seen.x, y: seen.y + 10.0 }, 8.0)?.stem == 1
  expect pick(crossed_stems(), usual_lens(), Pixel { x: seen.x, y: seen.y + 20.0 }, 8.0) is none
}

test "a press lands on the rim that's under the pointer, and not on open water or the sky" {
  lens = usual_lens()
  on_rim = lens.project(point(15.0, -15.0, 49.0))
  var gesture = begin(:press, crossed_stems(), lens, on_rim, 8.0) else panic("that's the rim")
  expect gesture.intent(lens, on_rim, 42.0) is :press(over)
    and radius_of(over - point(15.0, -15.0, 0.0)) < 0.01
  expect begin(:press, crossed_stems(), lens, Pixel { x: 30.0, y: 700.0 }, 8.0) is none
  expect gesture.intent(lens, Pixel { x: 500.0, y: -5000.0 }, 42.0) == :rest
}

test "a stray that's held high over the nest comes in over its middle" {
  lens = usual_lens()
  var gesture = Gesture.pulling(Grip { stem: 0, segment: 0, share: 0.0 }, point(0.0, -60.0, 42.0))
  var intent = Intent.rest
  for _ in 0..90 { intent = gesture.intent(lens, lens.project(up(70.0)), 42.0) }
  expect intent is :pull(_, toward) and (toward - up(70.0)).length() < 2.0
}

// The canvas is 944 by 800 pixels in a window of 1280 by 800.
test "from the lowest view, a press on top of the near rim puts that part under" {
  set_time_limit(240s)
  var lake = Lake(1)
  for _ in 0..65 * 60 { lake.step() }
  (lens, pixel) = (Camera { tilt: 0.26 }.lens(944.0, 800.0, 42.0), Pixel { x: 472.0, y: 404.0 })
  var gesture = begin(:press, Scene.of(lake), lens, pixel, 7.0) else panic("that's the rim")
  for _ in 0..2 * 60 { lake.step(intent: gesture.intent(lens, pixel, 42.0)) }
  expect lake.hand is :pressing(at, _) and radius_of(at - point(0.0, -21.0, 0.0)) < 2.0
  expect lake.rim().parts[12].height < 0
}
