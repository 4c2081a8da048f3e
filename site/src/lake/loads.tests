// How the nest floats, and how it bears the hand and the bird.
import math
import random

import ../hand { Grip }
import ../space { Point, around }

// How high the stems on one side of the nest ride, on average, in calm water.
fn Lake.ride_of_side(self, bearing: F64) -> F64 {
  middles = @heap.rods[66..166].map(stem => stem.middle())
  side = middles.filter(middle => middle.dot(around(bearing, 1.0)) > 10.0)
  math.sum_of(side, middle => middle.z) / F64(side.size)
}

// The lake as she sits, as she swims home with a stem, and as she reaches out with it.
fn at_each_errand() -> List<Lake> {
  var lake = Lake(1)
  var moments: List<Lake> = [lake]
  _ = lake.wait_until_she_carries()
  moments.push(lake)
  lake.wait_until("she's home with a stem", now => now.bird.errand is :patching(_))
  moments + [lake]
}

// How high she and the hand are after a step that begins with a stem at this place.
fn Lake.heights_with(self, stem: StemId, middle: Point, intent: Intent) -> (F64, F64?) {
  var lake = copy self
  lake.lay(stem, middle, bearing: middle.x)
  lake.step(intent: intent)
  (lake.bird.body.at.z, lake.hand.place()?.z)
}

// Left alone, the nest keeps its eggs dry

test "a new nest holds together, and keeps its eggs out of the water" {
  set_time_limit(120s)
  var lake = Lake(each(1, 2, 3))
  lake.wait(3)
  expect lake.census.tally().nest >= stem_count - 10
  expect lake.freeboard() > 3.0
}

// With a looser floor, this seed's eggs worked down between the stems within a minute.
test "an untouched nest keeps its eggs dry and its stems together for minutes" {
  set_time_limit(480s)
  var lake = Lake(9)
  for _ in 0..4 * 60 * 60 {
    lake.step()
    expect lake.freeboard() > 2.0 and lake.census.tally().nest >= stem_count - 10
  }
}

// Few seeds have a floor that's weak enough to fail by itself, and the extra weight shows them up.
test "the floor keeps eggs dry even if they're four times as heavy" {
  set_time_limit(240s)
  var lake = Lake(each(9, 38, 41))
  for _ in 0..30 * 60 {
    for edit egg in lake.heap.rods[first_egg..] {
      weight = egg.density() * gravity
      for edit node in egg.nodes { node.velocity.z -= 3.0 * weight * step_seconds }
    }

    lake.step()
    expect lake.freeboard() > 0.0
  }
}

test "the nest rides up its moorings as the lake rises, and the reeds stay rooted" {
  set_time_limit(120s)
  var lake = Lake(1)
  lake.set_depth(63)
  lake.wait(8)
  expect lake.water.level == 63.0 and lake.freeboard() > 2.0
  expect lake.census.tally().nest >= stem_count - 10
  for reed in lake.heap.rods[stem_count..first_egg] { expect reed.nodes[0].at.z.abs() < 0.5 }
}

// It gives under a hand, and under her

test "the rim goes under where it's pressed, the far side lifts, and it bobs up again" {
  // She goes to the far side from a hand, so this sends her there before that side is measured.
  var lake = Lake(1)
  lake.hold_stray(around(-1.5, 38.0), 1)
  (near, far) = (around(-1.5, 22.0), around(-1.5, -22.0))
  far_before = lake.height_near(far)
  expect lake.height_near(near) > 4.0
  lake.wait(3, intent: :press(near))
  expect lake.height_near(near) < 0.0 and lake.height_near(far) > far_before
  lake.wait(3)
  expect lake.height_near(near) > 2.0
}

test "the side that she sits on rides lower" {
  var north = Lake(1), south = Lake(1)
  south.bird.body.at = around(-1.6, 17.0, 50.0)

  // A hand keeps her off the eggs, on the side that's away from it.
  north.hold_stray(around(-1.6, 38.0), 1)
  south.hold_stray(around(1.6, 38.0), 1)
  expect south.ride_of_side(-1.6) < north.ride_of_side(-1.6) - 0.4
  expect north.ride_of_side(1.6) < south.ride_of_side(1.6) - 0.4
}

test "she stays on the nest while a stem is held high over her, and then dropped" {
  var lake = Lake(1)
  lake.wait(1)
  over_her = lake.bird.body.at + space.up(50.0)
  lake.lay(166, over_her)
  holding = Intent.pull(Grip { stem: 166, segment: 3, share: 0.0 }, over_her)
  held_steps = each(30, 0)
  for step in 0..90 {
    lake.step(intent: if step < held_steps { holding } else { :rest })
    expect lake.bird.body.at.z - lake.water.level < 8.0
  }
}

test "she doesn't climb onto the stem in her own bill, when it swings over her back" {
  set_time_limit(120s)
  var lake = Lake(1)
  stem = lake.wait_until_she_carries()
  lake.lay(stem, lake.bird.body.at + space.up(27.0))
  for _ in 0..30 {
    lake.step()
    expect lake.bird.body.at.z < lake.water.level
  }
}

test "no weight rests on a stem that's held, and hers doesn't on one that's over her head" {
  set_time_limit(120s)
  var rng = random.new(1)
  far_off = around(0.0, 100.0, 42.0)
  for lake in at_each_errand() {
    stray = StemId(if lake.bird.carried_stem() == 166 { 167 } else { 166 })
    holding = Intent.pull(Grip { stem: stray, segment: 0, share: 0.0 }, far_off)
    for _ in 0..25 {
      near = lake.bird.body.at + around(rng.float() * 6.3, rng.float() * 14.0, rng.float() * 30.0)
      overhead = near + space.up(28.0 + rng.float() * 60.0)
      expect lake.heights_with(stray, near, holding).0
        == lake.heights_with(stray, far_off, holding).0
      expect lake.heights_with(stray, overhead, :rest) == lake.heights_with(stray, far_off, :rest)

      in_bill = lake.bird.carried_stem() else continue
      pressing = Intent.press(near)
      expect lake.heights_with(in_bill, near, pressing)
        == lake.heights_with(in_bill, far_off, pressing)
    }
  }
}
