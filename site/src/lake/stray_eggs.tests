// How she brings stray eggs back to the others.
import random

import ../hand { Grip }
import ../handling
import ../rescue { Stage }
import ../space { around }

// What she does in turn, as she takes hold of an egg or lays a patch.
type Deed = egg(EggId) | patch

type Limit = outside_reeds | too_deep | no_floor | hand_on_nest | hand_by_egg

// The first egg is deep in the rim, where no nudge can move it.
fn with_wedged_egg() -> Lake {
  var lake = with_nothing_to_fetch(1)
  lake.put_egg(0, lake.on_stems(around(0.0, 19.0), depth: 8.0))
  lake.wait(1)
  lake
}

// Moves the floor's stems onto the rim, which leaves a ring like the one that she rebuilds.
fn Lake.take_up_floor(edit self) {
  for stem in 0..66 {
    @lay(stem, around(F64(stem) * 2.4, 21.0, @water.level + 16.0), bearing: F64(stem) * 2.4)
    for _ in 0..8 { @step() }
  }

  @wait(2)
}

// An egg that only rolls or is nudged goes about a centimeter in a step, at the most.
fn Lake.step_smoothly(edit self) {
  before = @egg_middles()
  @step()
  for egg, middle in @egg_middles() { expect (middle - before[egg]).length() < 1.2 }
}

// Keeps the first egg or two where they are, as stems would that pinned them fast.
fn Lake.step_pinned(edit self, pinned_count: Int = 1, intent: Intent = :rest) {
  pinned = copy @heap.rods[first_egg..first_egg + pinned_count]
  @step(intent: intent)
  for id, rod in pinned { @heap.rods[first_egg + id] = rod }
}

// Her next few deeds, while eggs are pinned fast.
fn Lake.deeds(edit self, count: Int, pinned_count: Int = 1) -> List<Deed> {
  var deeds = List<Deed>()
  for _ in 0..count * 60 * 60 {
    (was_stooping, patch_count) = (@stage() == :stooping, @patch_count)
    @step_pinned(pinned_count: pinned_count)
    if @patch_count > patch_count { deeds.push(:patch) }
    if was_stooping and @bird.errand is :freeing(rescue) and rescue.has_hold() {
      deeds.push(:egg(rescue.egg))
    }

    if deeds.size == count { break }
  }

  deeds
}

fn Lake.has_lost_an_egg(self) -> Bool { @eggs_line().contains("lost") }

// The living eggs that are below 30 degrees, 8 cm out or more, and not past saving.
fn Lake.chilling_strays(self) -> List<EggId> {
  middles = @egg_middles()
  egg_ids.filter(id => {
    @eggs[id] is :living(embryo)
      and embryo.warmth < 30 * 600
      and 8.0 <= radius_of(middles[id]) <= 32.0
      and middles[id].z >= @water.level - 4.0
  })
}

// She brings a stray egg back, and never loses it by doing so

test "as she settles after a patch, she rolls a stray egg back toward the others" {
  set_time_limit(120s)
  var lake = Lake(each(1, 3, 6))
  _ = lake.next_patch()
  shift = around(space.bearing_to(clutch.end_of(lake.egg_rods()[0])), 6.0, 2.0)
  lake.put_egg(0, lake.egg_middles()[0] + shift)
  for _ in 0..40 { lake.step() }
  strayed = radius_of(clutch.end_of(lake.egg_rods()[0]))
  lake.wait(2)
  expect strayed > 8.0 and radius_of(clutch.end_of(lake.egg_rods()[0])) < strayed - 2.0
}

test "an egg that's set on the stems 14 cm out is back within a minute" {
  set_time_limit(240s)
  var lake = with_nothing_to_fetch(each(1, 3, 6))
  lake.put_egg(0, lake.on_stems(around(0.0, 14.0)))
  lake.wait(60)
  expect lake.are_eggs_in() and lake.eggs_line() == "3 dry"
}

test "she nudges a wedged egg first, and then has her bill at it, as the notebook says" {
  set_time_limit(120s)
  var lake = with_wedged_egg(), notes = List<Text>(), has_nudged = false
  for _ in 0..30 * 60 {
    lake.step_smoothly()
    has_nudged = has_nudged or lake.bird.is_shuffling()
    if lake.stage() is some(stage) {
      expect has_nudged and lake.census.tally().carried == 0
      expect stage == :stooping or (lake.bird.body.bill - lake.egg_middles()[0]).length() < 4.5
    }

    note: Text = lake.note()
    if notes.last() != note { notes.push(note) }
  }

  expect notes == [
    "Sitting on her eggs.",
    "Reaching for a stray egg.",
    "Working a stray egg free.",
    "Setting the egg down.",
    "Sitting on her eggs.",
  ]
  expect lake.are_eggs_in()
}

test "she lowers an egg that she has freed, so that it hardly drops when she lets go" {
  set_time_limit(120s)
  var lake = with_wedged_egg()
  lake.wait_until("she sets it down", now => now.note() == "Setting the egg down.")
  lifted = lake.egg_middles()[0]
  lake.wait_until("she lets go", now => not now.bird.has_in_bill(0))
  let_go = lake.egg_middles()[0]
  expect lifted.z - let_go.z > 3.0
  for _ in 0..30 {
    lake.step()
    expect let_go.z - lake.egg_middles()[0].z < 2.0
  }

  expect radius_of(lake.egg_middles()[0]) < 8.0
}

test "wherever two eggs are lodged in the rim, they're back within a minute, and never jump" {
  set_time_limit(15m)
  seed = each(1, 2, 3)
  whole = with_nothing_to_fetch(seed)
  var rng = random.new(seed)
  for _ in 0..4 {
    var lake = copy whole
    for egg in [0, 1 + rng.below(2)] {
      lake.put_egg(
        egg,
        lake.on_stems(around(rng.float() * 6.3, 12.0 + rng.float() * 9.0), depth: 7.0),
      )
    }

    lake.wait(1)
    for _ in 0..59 * 60 { lake.step_smoothly() }
    expect lake.are_eggs_in() and lake.eggs_line() == "3 dry"
  }
}

// Seed 8 leaves an egg wedged where no nudge can move it.
test "three minutes after a dozen stems are pulled from under the eggs, all three are in" {
  set_time_limit(30m)
  var lake = Lake(each(1..=16))
  lake.wait(2)
  for stem in 0..12 {
    lake.wait(2, intent: :pull(Grip { stem, segment: 3, share: 0.0 }, space.up(42.0 + 40.0)))
  }

  lake.wait(3 * 60)
  expect lake.are_eggs_in() and not lake.has_lost_an_egg()
}

test "no egg is lost for what the watcher does while she has one in the air" {
  set_time_limit(480s)
  var lifting = with_wedged_egg()
  lifting.wait_until("she lifts it", now => now.stage() == :lifting, step: Lake.step_smoothly)
  lifting.wait_until("it's 15 cm out", now => radius_of(now.egg_middles()[0]) <= 15.0)
  for upset in Upset.all {
    var lake = copy lifting
    lake.upset(upset)
    lake.wait(20)
    expect lake.are_eggs_in() and lake.eggs_line() == "3 dry"
  }
}

// She leaves one for later if it's pinned, has no floor or is near a hand

test "she keeps trying an egg that's pinned fast, and brings in another meanwhile" {
  set_time_limit(240s)
  var lake = with_wedged_egg(), times_left = 0
  lake.put_egg(2, lake.on_stems(around(3.5, 19.0), depth: 8.0))
  for _ in 0..75 * 60 {
    was_lifting = lake.stage() == :lifting
    lake.step_pinned()
    if was_lifting and lake.note() == "Leaving the egg for now." { times_left += 1 }
  }

  expect times_left >= 2
  expect lake.egg_middles().map(middle => radius_of(middle) < 8.0) == [false, true, true]
}

test "a stem that comes adrift is soon patched in, whatever she's doing for a pinned egg" {
  set_time_limit(480s)
  var trying = with_wedged_egg()
  for stage in Stage.all {
    trying.wait_until("she's {stage.name}", now => now.stage() == stage, step: Lake.step_pinned)
    var lake = copy trying
    lake.pull_out_top_stems(1)
    for _ in 0..25 * 60 { lake.step_pinned() }
    expect lake.patch_count > trying.patch_count
  }
}

test "she leaves an egg on the rim when there's no floor to bring it to" {
  set_time_limit(240s)
  var ring = with_nothing_to_fetch(1)
  ring.take_up_floor()
  ring.wait_until("she shifts her weight", now => now.bird.is_shuffling())
  ring.wait(2)

  // This rim is tall and steep. At the other bearings, an egg rolls off without being touched.
  ledges = [0.5, 1.0, 4.5, 5.0]
  for bearing in List.filled_by(12, i => 0.5 * F64(i)) {
    var lake = copy ring
    lake.put_egg(0, lake.on_stems(around(bearing, 21.0), depth: 3.0))
    for _ in 0..20 * 60 {
      lake.step()
      expect lake.heap.rods[first_egg].nodes.all(node => node.load == space.origin)
      if lake.egg_middles()[0].z < lake.water.level - 10.0 { break }
    }

    if not ledges.has(bearing) { continue }
    expect lake.egg_middles()[0].z > lake.water.level and radius_of(lake.egg_middles()[0]) > 8.0
  }
}

test "she leaves an egg while a hand is on the nest, but not for one that's far off" {
  set_time_limit(240s)
  var lake = with_wedged_egg()
  for _ in 0..20 * 60 {
    lake.step(intent: :press(around(1.8, 41.0)))
    expect lake.stage() is none
  }

  expect not lake.are_eggs_in()
  lake.wait(40, intent: :press(around(1.8, 90.0)))
  expect lake.are_eggs_in()
}

// A chilled stray comes before stems, and any other comes after them

test "she brings in an egg that's chilling before the stems that were pulled from under it" {
  set_time_limit(15m)
  var lake = Lake(2)
  lake.wait(65)
  handling.thin_floor(edit lake, 20)
  expect lake.eggs_line() == "3 dry" and lake.warmths()[2].is_near(31.1, 0.1)
  expect radius_of(lake.egg_middles()[2]).is_near(9.5, 0.1)
  lake.wait(75)
  expect lake.are_eggs_in() and lake.census.tally().adrift > 0
  lake.wait_until("they've hatched", now => now.chicks.size == 3, seconds: 400)
  expect lake.eggs_line() == "3 hatched"
}

test "with ten stems adrift, she lays a patch between her tries at a chilled egg that's pinned" {
  set_time_limit(240s)
  var lake = with_wedged_egg()
  lake.pull_out_top_stems(10)
  lake.eggs[0] = living(8, 29)
  expect lake.deeds(4) == [:egg(0), :patch, :egg(0), :patch]
}

test "if a hand puts her off a chilled egg before she has hold, she tries it before a patch" {
  set_time_limit(120s)
  var lake = with_wedged_egg()
  lake.pull_out_top_stems(10)
  lake.eggs[0] = living(8, 29)
  lake.wait_until(
    "she reaches for it",
    now => now.note() == "Reaching for a stray egg.",
    step: Lake.step_pinned,
  )

  for _ in 0..15 {
    lake.step_pinned(intent: :press(around(1.8, 41.0)))
    expect not lake.bird.has_in_bill(0)
  }

  expect lake.bird.errand == :brooding and lake.deeds(1) == [:egg(0)]
}

test "an egg that's pinned doesn't make another chilled one wait for a stem" {
  set_time_limit(240s)
  var lake = with_wedged_egg()
  lake.put_egg(1, lake.on_stems(around(3.5, 19.0), depth: 8.0))
  lake.pull_out_top_stems(10)
  lake.eggs = [living(8, 29), living(8, 29), living(8, 36)]
  expect lake.deeds(3, pinned_count: 2) == [:egg(1), :egg(0), :patch]
}

test "with ten stems adrift, she doesn't take a dead egg in her bill until they're all in" {
  set_time_limit(480s)
  var lake = with_wedged_egg()
  lake.pull_out_top_stems(10)
  lake.eggs = [Egg.dead, living(0, 36), living(0, 36)]
  while lake.deeds(1) == [:patch] { expect lake.patch_count < 30 }
  expect lake.bird.has_in_bill(0) and lake.census.tally().nest == stem_count
}

test "she goes on fetching past a chilled egg that's past saving, has no floor or is near a hand" {
  set_time_limit(480s)
  whole = with_nothing_to_fetch(1)
  for limit in Limit.all {
    var lake = copy whole
    if limit == :no_floor { lake.take_up_floor() }
    lake.pull_out_top_stems(5)
    lake.eggs[0] = living(8, 29)
    (place, intent) = match limit {
      :outside_reeds => (around(0.0, 34.0, 46.0), Intent.rest)
      :too_deep => (around(0.0, 14.0, 37.0), Intent.rest)
      :no_floor => (around(0.0, 14.0, 62.0), Intent.rest)
      :hand_on_nest => (around(0.0, 14.0, 62.0), Intent.press(around(1.8, 41.0)))
      :hand_by_egg => (around(0.0, 28.0, 62.0), Intent.press(around(0.0, 45.0)))
    }

    patch_count = lake.patch_count
    for _ in 0..20 * 60 {
      lake.put_egg(0, place)
      lake.step(intent: intent)
      expect lake.stage() is none
    }

    expect lake.patch_count > patch_count
  }
}

// Strays of any warmth turn up at any point in an errand, with more stems out than she can fetch.
test "no chilled stray waits for a stem or is lost, and no other egg comes before one" {
  set_time_limit(15m)
  seed = each(1, 2, 3)
  whole = with_nothing_to_fetch(seed)
  var rng = random.new(seed), rescue_count = 0
  for _ in 0..3 {
    var lake = copy whole, steps_left_out = [0; 3]
    lake.pull_out_top_stems(16)
    lake.wait(rng.between(1, 12))
    for id in 0..3 {
      lake.eggs[id] = if rng.chance(0.2) { :dead } else { living(8, rng.between(22, 36)) }

      // A nudge brings most eggs in, so the first is put deep in the rim.
      if id == 0 {
        lake.put_egg(id, lake.on_stems(around(rng.float() * 6.3, 19.0), depth: 8.0))
      } else if rng.chance(0.5) {
        place = around(rng.float() * 6.3, 12.0 + rng.float() * 9.0)
        lake.put_egg(id, lake.on_stems(place, depth: if rng.chance(0.5) { 7.0 } else { 2.0 }))
      }
    }

    for _ in 0..80 * 60 {
      (before, strays) = (lake.bird.errand, lake.chilling_strays())
      lake.step()
      if before == :brooding and lake.bird.errand is :fetching(_) { expect strays.is_empty() }
      if before == :brooding and lake.bird.errand is :freeing(rescue) {
        expect strays.has(rescue.egg)
        rescue_count += 1
      }

      is_home = lake.bird.errand is :brooding | :freeing(_)
      for id, edit steps in steps_left_out {
        steps = if strays.has(id) { steps + Int(is_home) } else { 0 }
        expect steps < 60 * 60
      }
    }

    expect not lake.has_lost_an_egg() and lake.census.tally().adrift > 0
  }

  expect rescue_count > 0
}
