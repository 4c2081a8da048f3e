// Her chicks, from the shell to her back.
import random

import ../egg { Embryo }
import ../handling
import ../space { around }

// All three have just hatched together, with the first strays still out.
fn with_chicks(seed: Int) -> Lake {
  var lake = Lake(seed)
  lake.wait(1)
  lake.eggs = [living(28, 36); 3]
  lake.step_with_chicks()
  expect lake.chicks.size == 3
  lake
}

// No chick is ever lost, jumps or goes under. She can swim a centimeter in a step as she turns.
fn Lake.step_with_chicks(edit self, intent: Intent = :rest) {
  before = @chicks.map(one => one.at)
  @step(intent: intent)
  expect @chicks.size == @eggs.count(life => life == :hatched)
  for id, one in @chicks {
    expect one.at.z >= @water.height_at(one.at)
    if id < before.size { expect (one.at - before[id]).length() < 1.5 }
  }
}

fn Lake.are_chicks_aboard(self) -> Bool {
  @chicks.all(one => {
    one.doing == :riding
      and @bird.body.distance_to(one.at) < 12.0
      and one.at.z > @bird.body.at.z + 4.0
  })
}

fn last_rotten_stem(lake: Lake) -> StemId {
  handling.rotten_stems(lake).last() else panic("one in five is rotten")
}

test "left alone she hatches all three, and they bob while she dives and then come aboard" {
  set_time_limit(15m)
  var lake = Lake(1)
  for step in 1..=8 * 60 * 60 {
    lake.step_with_chicks()
    expect lake.chicks.size <= [300, 330, 360].count(seconds => step >= seconds * 60)
  }

  expect lake.eggs_line() == "3 hatched" and lake.chicks.size == 3 and lake.are_chicks_aboard()
  lake.wait_until_whole()
  expect lake.note() == "Resting with her chicks."

  stem = last_rotten_stem(lake)
  lake.sink(stem, around(0.0, 60.0))
  lake.wait_until(
    "she's 25 cm down",
    now => now.bird.body.at.z <= now.water.level - 25.0,
    step: Lake.step_with_chicks,
  )
  lake.wait_until("she comes up", now => not now.bird.body.is_diving, step: (edit now) => {
    expect now.chicks.all(one => one.at.z == now.water.height_at(one.at))
    now.step_with_chicks()
  })

  came_up = lake.water.time
  expect lake.next_patch().stem == stem
  while lake.water.time < came_up + 20.0 { lake.step_with_chicks() }
  expect lake.are_chicks_aboard() and lake.census.tally().nest == stem_count
}

test "she's off an egg when it cracks, and until its chick is out" {
  set_time_limit(120s)
  var lake = with_nothing_to_fetch(1)
  lake.eggs[0] = :living(Embryo { growth: 28 * 900 - 5 * 60 })
  lake.wait_until("it hatches", now => now.chicks.size == 1, step: Lake.step_with_chicks)
  lake.wait_until("it's out", now => now.chicks[0].doing is not :hatching(_), step: (edit now) => {
    expect radius_of(now.bird.body.at) > 9.0 and now.is_she_sitting()
    now.step_with_chicks()
  })

  for _ in 0..4 * 60 { lake.step_with_chicks() }
  expect lake.are_chicks_aboard()
}

test "chicks that hatch as she leaves wait in the nest, and then ride out with her" {
  set_time_limit(120s)
  var lake = with_chicks(1)
  _ = lake.wait_until_she_carries(step: Lake.step_with_chicks)
  expect lake.chicks.all(one => one.doing == :waiting and radius_of(one.at) < 8.0)
  expect lake.chicks.all(one => one.at.z > lake.water.level + 2.0)
  lake.wait_until("she lays it", now => now.patch_count == 1, step: Lake.step_with_chicks)
  _ = lake.wait_until_she_carries(step: Lake.step_with_chicks)
  expect lake.are_chicks_aboard() and radius_of(lake.bird.body.at) > 30.0
}

test "chicks move no stem, and change neither the count nor the rim" {
  set_time_limit(120s)
  var lake = with_chicks(2)
  lake.wait(4)
  var other = copy lake
  for edit one in other.chicks { (one.at, one.doing) = (around(1.0, 90.0, 42.0), :swimming) }
  lake.wait(15)
  other.wait(15)
  expect lake.heap == other.heap and lake.census.places == other.census.places
  expect lake.rim() == other.rim() and other.are_chicks_aboard()
}

test "however roughly it's treated, chicks stay up, and are aboard within 20 seconds of a dive" {
  set_time_limit(15m)
  seed = each(1, 2, 3)
  var lake = with_chicks(seed), rng = random.new(seed), dive_count = 0, steps_astray = 0
  for round in 0..80 {
    if round % 16 == 0 {
      lake.sink(last_rotten_stem(lake), around(rng.float() * 6.3, rng.float() * 110.0))
    }

    handling.stir_water(edit lake, edit rng)
    intent: Intent = if round % 8 == 0 { handling.any_intent(edit rng) } else { :rest }
    for _ in 0..2 * 60 {
      was_diving = lake.bird.body.is_diving
      lake.step_with_chicks(intent: intent)
      is_diving = lake.bird.body.is_diving
      dive_count += Int(is_diving and not was_diving)
      steps_astray = if is_diving or lake.are_chicks_aboard() { 0 } else { steps_astray + 1 }
      expect steps_astray < 20 * 60
    }
  }

  expect dive_count >= 2
}
