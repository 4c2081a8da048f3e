// How she sits on her eggs, and what that does for them.

import ../rim_model { part_at }
import ../space { Point, around }

// She has just tucked in a stem, and one more is adrift.
fn just_sat_down() -> Lake {
  var lake = Lake(1)
  for _ in 0..3 { _ = lake.next_patch() }
  lake.wait_until("she sits down", now => now.bird.errand == :brooding)
  expect lake.census.tally().adrift == 1
  lake
}

fn Lake.seconds_until_she_leaves(edit self) -> F64 {
  start = @water.time
  @wait_until("she gets up", now => now.bird.errand != :brooding)
  expect @bird.errand is :fetching(_)
  @water.time - start
}

// The way that each egg points, as seen from above.
fn Lake.egg_bearings(self) -> List<F64> {
  @heap.rods[first_egg..].map(egg => space.bearing_to(egg.nodes[1].at - egg.nodes[0].at))
}

// How far each egg's middle is above the top of the stems that are round it.
fn Lake.egg_clearances(self) -> List<F64> {
  @egg_middles().map(middle => middle.z - @water.level - @height_near(middle))
}

// She sits on her eggs and turns them, when she's home with no errand

test "with no errand she lies on the eggs, and sometimes steps off them and turns them" {
  set_time_limit(120s)
  var lake = with_nothing_to_fetch(each(1, 3)), steps_on = 0, steps_off = 0
  var turned = List.filled(3, 0.0)
  for _ in 0..32 * 60 {
    before = lake.egg_bearings()
    lake.step()
    expect lake.is_she_sitting()
    body = lake.bird.body
    if body.stance < 1.0 and radius_of(body.at) < 4.0 { steps_on += 1 }
    if body.stance > 4.0 and radius_of(body.at) > 9.0 and radius_of(body.bill) < 7.0 {
      steps_off += 1
      for egg, bearing in lake.egg_bearings() {
        turned[egg] += space.turn_between(before[egg], bearing)
      }
    }
  }

  expect steps_on > 20 * 60 and steps_off > 4 * 60
  expect turned.all(angle => angle > 1.0) and lake.are_eggs_in()
}

test "with nothing to fetch she works her way round the eggs" {
  set_time_limit(120s)
  var lake = Lake(1), quarters = Set<Int>()
  for _ in 0..4 { _ = lake.next_patch() }
  for _ in 0..6 {
    lake.wait(6)
    seat = space.bearing_to(lake.bird.body.at)
    if lake.bird.errand == :brooding { quarters.add(part_at(seat) / 4) }
  }

  expect quarters.size >= 2
}

test "the eggs stay on the floor if the lake falls or a wake comes while she's turning them" {
  set_time_limit(240s)
  var turning = with_nothing_to_fetch(1)
  turning.wait_until("she turns the eggs", now => now.bird.is_turning)
  for upset in [Upset.ebb, :wake] {
    var lake = copy turning
    lake.upset(upset)
    for _ in 0..4 * 60 {
      lake.step()
      for egg, clearance in lake.egg_clearances() {
        expect clearance.is_near(turning.egg_clearances()[egg], 2.5)
      }
    }
  }
}

test "a hand within 42 cm of the middle keeps her off the eggs, and one further out doesn't" {
  set_time_limit(120s)
  var lake = with_nothing_to_fetch(1)
  lake.wait(3, intent: :press(around(1.8, 41.9)))
  expect not lake.is_she_sitting() and radius_of(lake.bird.body.at) > 9.0
  lake.wait(3, intent: :press(around(1.8, 42.1)))
  expect lake.is_she_sitting() and radius_of(lake.bird.body.at) < 4.0
}

// An egg warms, cools, dies or hatches by how it lies

test "under her, an egg cools if it's awash, or astray even past saving, and the others warm" {
  var lake = Lake(1, eggs: [living(8, 30); 3])
  (place, degrees) =
    each((around(0.0, 14.0, 62.0), 29.6), (around(0.0, 50.0, 50.0), 29.6), (space.up(30.0), 28.0))
  for _ in 0..2 * 60 {
    lake.put_egg(0, place)
    lake.step()
  }

  expect lake.warmths() == [degrees, 31.0, 31.0]
}

test "a hand that keeps her off the eggs kills them, and she goes on patching" {
  set_time_limit(480s)
  var lake = Lake(1)
  holding = lake.holding_stray(around(space.bearing_to(lake.heap.rods[166].middle()), 38.0))
  for step in 1..=150 * 60 {
    lake.step(intent: holding)
    expect not lake.is_she_sitting()
      and lake.eggs.all(life => (life == :dead) == (step >= 140 * 60))
  }

  expect lake.patch_count >= 3 and lake.census.tally().nest == 169 and lake.eggs_line() == "3 dead"
  lake.wait_until_whole()
  lake.wait(30)
  expect lake.is_she_sitting() and lake.eggs_line() == "3 dead"
}

test "a ripe egg that's astray hatches once she has brought it in and let go, and is then gone" {
  set_time_limit(240s)
  var lake = with_nothing_to_fetch(1)
  (place, depth) = each((around(0.0, 14.0), 0.0), (around(0.0, 19.0), 8.0))
  lake.put_egg(0, lake.on_stems(place, depth: depth))
  lake.eggs[0] = living(28, 36)
  lake.put_egg(2, space.at_height(lake.egg_middles()[2], 2.0))
  var was_held_in_cup = false
  for _ in 0..60 * 60 {
    lake.step()
    is_in = radius_of(clutch.middle_of(lake.heap.rods[first_egg])) < 8.0
    is_held = lake.stage() is some(stage) and stage != :stooping
    was_held_in_cup = was_held_in_cup or (is_in and is_held)
    expect (lake.eggs[0] == :hatched) == (is_in and not is_held)
    if lake.eggs[0] == :hatched { break }
  }

  expect lake.eggs_line() == "1 dry, 1 lost, 1 hatched" and (was_held_in_cup or depth == 0.0)

  // Wherever the hatched egg is put, nothing else goes any differently.
  var other = copy lake
  for edit node in other.heap.rods[first_egg].nodes { node.at.z += 50.0 }
  lake.wait(5)
  other.wait(5)
  expect lake.heap.rods[..first_egg] == other.heap.rods[..first_egg]
  expect lake.heap.contacts.all(found => found.a.rod != first_egg and found.b.rod != first_egg)
}

// Eggs below 33 °C come before stems, for up to 20 seconds

test "she warms cold eggs to 33 degrees before she fetches a stem, but for 20 seconds at most" {
  set_time_limit(120s)
  sat = just_sat_down()
  for (degrees, seconds, warmed) in [(28, 10.0, 33.0), (21, 20.0, 31.0)] {
    var lake = copy sat
    lake.eggs = [living(8, degrees); 3]
    lake.wait(5)
    expect lake.note() == "Warming eggs before fetching."
    expect lake.seconds_until_she_leaves().is_near(seconds - 5.0, 0.05)
    expect lake.warmths().all(warmth => warmth.is_near(warmed, 0.05))
  }
}

test "a cold egg keeps her sitting only if it's alive, dry and under her, or a chilled stray" {
  set_time_limit(120s)
  sat = just_sat_down()
  cases: List<(Egg, Point?, F64)> = [
    (living(8, 28), none, 10.0),
    (Egg.dead, none, 2.5),
    (living(8, 21), some(around(0.0, 50.0, 60.0)), 2.5),
    (living(8, 32), some(around(0.0, 20.0, 62.0)), 2.5),
    // This one is chilled, so she nudges it and then goes to it.
    (living(8, 21), some(around(0.0, 20.0, 62.0)), 8.0),
    (living(8, 21), some(space.up(30.0)), 2.5),
  ]

  for (life, place, seconds) in cases {
    var lake = copy sat
    lake.eggs = [life, living(6, 36), living(4, 36)]
    lake.wait_until("she gets up", now => now.bird.errand != :brooding, step: (edit now) => {
      if place is some(middle) { now.put_egg(0, middle) }
      now.step()
    })

    expect (lake.water.time - sat.water.time).is_near(seconds, 0.05)
  }
}

test "her 20 seconds of sitting add up across a hand's visit, and begin again after an errand" {
  set_time_limit(120s)
  var lake = just_sat_down()
  lake.eggs = [living(8, 12); 3]
  lake.wait(1)
  lake.wait(1, intent: :press(around(1.8, 41.0)))
  expect lake.note() == "Kept off eggs by your hand."
  expect lake.seconds_until_she_leaves().is_near(19.0, 0.05)

  _ = lake.next_patch()
  lake.pull_out_top_stems(1)
  lake.wait_until("she sits down", now => now.bird.errand == :brooding)
  expect lake.seconds_until_she_leaves().is_near(20.0, 0.05)
}

test "cold eggs don't call her back from an errand, or move its patch" {
  set_time_limit(120s)
  var warm = Lake(1)
  warm.wait_until("she gets up", now => now.bird.errand != :brooding)
  var cold = copy warm
  cold.eggs = [living(8, 15); 3]
  expect cold.next_patch() == warm.next_patch() and cold.heap == warm.heap
}
