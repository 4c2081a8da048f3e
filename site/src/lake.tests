import math
import random

import ./egg { Embryo }
import ./hand { Grip }
import ./handling
import ./rescue { Stage }
import ./rim_model { expect_real_heights, part_at, real_heights }
import ./scene { Scene }
import ./space { Point, around }
import ./words

fn Lake.wait(edit self, seconds: Int, intent: Intent = :rest) {
  for _ in 0..seconds * 60 { @step(intent: intent) }
}

// Takes steps until something is so, and fails if it isn't in time. `what` says what's awaited.
fn Lake.wait_until(
  edit self,
  what: Str,
  is_so: fn(Lake) -> Bool,
  seconds: Int = 30,
  step: fn(edit Lake) = step_at_rest,
) {
  for _ in 0..seconds * 60 {
    if is_so(self) { return }
    step(edit self)
  }

  panic("waited {seconds} seconds in vain until {what}")
}

fn step_at_rest(edit lake: Lake) { lake.step() }

// Returns the stem.
fn Lake.wait_until_she_carries(edit self, step: fn(edit Lake) = step_at_rest) -> StemId {
  @wait_until("she has a stem", now => now.bird.carried_stem() is not none, step: step)
  @bird.carried_stem() else panic("she has one")
}

// Lays a stem out straight and at rest, square to `bearing`.
fn Lake.lay(edit self, stem: StemId, middle: Point, bearing: F64 = 0.0) {
  edit rod = @heap.rods[stem]
  places = weave.arc(middle, bearing, rod.span, 0.0)
  for i, edit node in rod.nodes { (node.at, node.velocity) = (places[i], space.origin) }
  @heap.find_contacts(@bird.carried_stem())
}

// Lays a stem on the bed, soaked through. One that would float up again is made rotten.
fn Lake.sink(edit self, stem: StemId, place: Point) {
  edit rod = @heap.rods[stem]
  rod.soak = 1.0
  if rod.density() <= 1.0 { rod.kind = :stem(0.0, 1.3) }
  @lay(stem, space.at_height(place, 0.5))
}

// Takes the highest stems off the nest, and floats them round it in open water.
fn Lake.pull_out_top_stems(edit self, count: Int) {
  highest = List.filled_by(stem_count, id => id).sorted_by(id => -@heap.rods[id].middle().z)
  for i, stem in highest[..count] {
    bearing = F64(i) * math.tau / F64(count)
    @lay(stem, around(bearing, 72.0, @water.level), bearing: bearing)
  }
}

// Puts an egg at rest with its middle at a place, even in midair.
fn Lake.put_egg(edit self, id: EggId, middle: Point) {
  shift = middle - @egg_middles()[id]
  for edit node in @heap.rods[first_egg + id].nodes {
    (node.at, node.velocity) = (node.at + shift, space.origin)
  }

  @heap.find_contacts(@bird.carried_stem())
}

// Where an egg's middle is if it lies on top of the stems at a place, or `depth` centimeters down
// among them.
fn Lake.on_stems(self, place: Point, depth: F64 = 0.0) -> Point {
  space.at_height(place, @water.level + @height_near(place) + 2.6 - depth)
}

// A check of the eggs would say nothing about one that had hatched.
fn Lake.egg_rods(self) -> [Rod] {
  expect not @eggs.has(:hatched)
  @heap.rods[first_egg..]
}

// How far above the lake the lowest egg is, going by each one's end.
fn Lake.freeboard(self) -> F64 {
  (@egg_rods().map(egg => clutch.end_of(egg).z).min() else panic("there are eggs")) - @water.level
}

test "a new nest holds together, and keeps its eggs out of the water" {
  set_time_limit(120s)
  var lake = Lake(each(1, 2, 3))
  lake.wait(3)
  expect lake.census.tally().nest >= stem_count - 10
  expect lake.freeboard() > 3.0
}

// With a looser floor, this seed's eggs worked down between the stems within a minute.
test "an untouched nest keeps its eggs dry and its stems together for minutes" {
  set_time_limit(480s)
  var lake = Lake(9)
  for _ in 0..4 * 60 * 60 {
    lake.step()
    expect lake.freeboard() > 2.0 and lake.census.tally().nest >= stem_count - 10
  }
}

// Few seeds have a floor that's weak enough to fail by itself, and the extra weight shows them up.
test "the floor keeps eggs dry even if they're four times as heavy" {
  set_time_limit(240s)
  var lake = Lake(each(9, 38, 41))
  for _ in 0..30 * 60 {
    for edit egg in lake.heap.rods[first_egg..] {
      weight = egg.density() * gravity
      for edit node in egg.nodes { node.velocity.z -= 3.0 * weight * step_seconds }
    }

    lake.step()
    expect lake.freeboard() > 0.0
  }
}

test "the nest rides up its moorings as the lake rises, and the reeds stay rooted" {
  set_time_limit(120s)
  var lake = Lake(1)
  lake.set_depth(63)
  lake.wait(8)
  expect lake.water.level == 63.0 and lake.freeboard() > 2.0
  expect lake.census.tally().nest >= stem_count - 10
  for reed in lake.heap.rods[stem_count..first_egg] { expect reed.nodes[0].at.z.abs() < 0.5 }
}

fn Lake.pull(edit self, stem: StemId, toward: Point, seconds: Int) {
  @wait(seconds, intent: :pull(Grip { stem, segment: 0, share: 0.5 }, toward))
}

// Holds one of the four strays 30 cm above the lake at a place, where it touches nothing.
fn Lake.holding_stray(edit self, place: Point) -> Intent {
  above = space.at_height(place, @water.level + 30.0)
  @lay(166, above, bearing: space.bearing_to(place))
  :pull(Grip { stem: 166, segment: 3, share: 0.0 }, above)
}

fn Lake.hold_stray(edit self, place: Point, seconds: Int) {
  holding = @holding_stray(place)
  @wait(seconds, intent: holding)
}

// The highest that any of the nest stands above the lake, within 6 cm of a place.
fn Lake.height_near(self, place: Point) -> F64 {
  var highest = -100.0
  for stem in 0..stem_count {
    for node in @heap.rods[stem].nodes {
      if radius_of(node.at - place) < 6.0 { highest = max(highest, node.at.z - @water.level) }
    }
  }

  highest
}

test "a stem that's pulled free is carried, and is adrift once it's dropped" {
  var lake = Lake(1)
  stem = StemId(each(90, 130, 169))
  away = around(space.bearing_to(lake.heap.rods[stem].nodes[0].at), 80.0, 58.0)
  lake.pull(stem, away, 3)
  expect lake.census.places[stem] == :carried and lake.census.chain_from(stem).is_empty()
  lake.wait(1)
  expect lake.census.places[stem] == :adrift and lake.census.tally().nest > stem_count - 25
}

test "the rim goes under where it's pressed, the far side lifts, and it bobs up again" {
  // She goes to the far side from a hand, so this sends her there before that side is measured.
  var lake = Lake(1)
  lake.hold_stray(around(-1.5, 38.0), 1)
  (near, far) = (around(-1.5, 22.0), around(-1.5, -22.0))
  far_before = lake.height_near(far)
  expect lake.height_near(near) > 4.0
  lake.wait(3, intent: :press(near))
  expect lake.height_near(near) < 0.0 and lake.height_near(far) > far_before
  lake.wait(3)
  expect lake.height_near(near) > 2.0
}

test "a new nest's rim is dry all round, and reeds stand in two parts of it" {
  var lake = Lake(each(1, 2, 3))
  lake.wait(1)
  parts = lake.rim().parts
  expect parts.all(part => 30 < part.height < 200)
  expect List.filled_by(16, id => id).filter(id => parts[id].access != :reachable) == [2, 6]
}

test "at any depth, she sees each reed where it comes through the surface" {
  var lake = Lake(1)
  lake.water.level = F64(each(30, 42, 80))
  moorings = lake.moorings()
  expect moorings.size == 7
  for id, reed in lake.heap.rods[stem_count..first_egg] {
    above = reed.nodes.find_where(node => node.at.z > lake.water.level) else panic("reeds are tall")
    (low, high) = (reed.nodes[above - 1].at, reed.nodes[above].at)
    crossing = low.mix(high, (lake.water.level - low.z) / (high.z - low.z))
    expect (moorings[id] - crossing).length() < 0.5
  }
}

// Waits for the bird's next patch, and checks it against the rim as it was just before, both as it
// was measured and as the stems really lay.
fn Lake.next_patch(edit self, intent: Intent = :rest) -> Patch {
  for _ in 0..30 * 60 {
    parts = copy @rim().parts
    (stems, places) = (copy @heap.rods[..stem_count], copy @census.places)
    patch = @step(intent: intent) else continue
    expect parts[patch.part].access == :reachable
    expect parts.all(part => part.access != :reachable or part.height >= parts[patch.part].height)

    real = real_heights(stems, places, @water.level)
    for id, part in parts {
      if part.access == :reachable { expect real[patch.part].least <= real[id].most }
    }

    laid_at = @heap.rods[patch.stem].middle()
    expect radius_of(laid_at - around(F64(patch.part) * 22.5.to_radians(), 21.0)) < 4.5
    return patch
  }

  panic("she didn't patch within half a minute")
}

test "she brings in the first strays one by one, and each stays in the nest" {
  set_time_limit(120s)
  var lake = Lake(each(1, 2))
  expect lake.census.tally().adrift == 4
  for _ in 0..4 {
    patch = lake.next_patch()
    lake.wait(2)
    expect lake.census.places[patch.stem] == :nest
  }

  expect lake.patch_count == 4 and lake.freeboard() > 2.0
}

test "her first four patches go where the rim is really lowest, with or without its top stems" {
  set_time_limit(120s)
  var lake = Lake(4)
  pulled = each(0, 10)
  if pulled > 0 { lake.pull_out_top_stems(pulled) }
  lake.step()
  expect lake.census.tally().adrift >= 4 + pulled
  for _ in 0..4 { _ = lake.next_patch() }
}

// Checks each of her patches until every stem is in the nest. A few slip off and are fetched again.
// That can take longer than the eggs would, so they're kept young.
fn Lake.wait_until_whole(edit self) {
  most_patches = @patch_count + 2 * (stem_count - @census.tally().nest)
  while @census.tally().nest < stem_count {
    expect @patch_count < most_patches
    _ = @next_patch()
    @wait(2)
    for edit life in @eggs {
      if edit life is :living(embryo) { embryo.growth = min(embryo.growth, 10 * 900) }
    }
  }

  @check_stems()
}

test "she gets every stem back after twenty are set adrift and five are sunk" {
  set_time_limit(600s)
  var lake = Lake(5)
  lake.pull_out_top_stems(20)
  for stem in 70..75 { lake.sink(stem, around(F64(stem), 20.0 * F64(stem - 70))) }
  lake.step()
  expect lake.census.tally().adrift >= 24 and lake.census.tally().sunk == 5
  lake.wait_until_whole()
  expect lake.freeboard() > 0.0
}

test "she gets every stem back after the hand drags many out and the lake rises" {
  set_time_limit(600s)
  var lake = Lake(6)
  lake.set_depth(70)
  for stem in 70..166 by 6 {
    away = around(space.bearing_to(lake.heap.rods[stem].nodes[0].at), 85.0, lake.water.level + 15.0)
    lake.pull(StemId(stem), away, 2)
  }

  lake.wait(1)
  expect lake.census.tally().nest <= stem_count - 15
  lake.wait_until_whole()
  expect lake.freeboard() > 0.0
}

test "she patches the lowest part while the lake rises or falls under a wake" {
  set_time_limit(120s)
  var lake = Lake(2)
  lake.wait(4)
  lake.send_wake()
  lake.wait_until("she's home with a stem", now => now.bird.errand is :patching(_))
  lake.set_depth(each(30, 80))
  _ = lake.next_patch()
  expect lake.water.level != F64(lake.water.wanted_depth)
}

test "she patches a breach, wherever it is" {
  set_time_limit(120s)
  var lake = Lake(1)
  breach = each(0, 9, 12)
  for stem in 0..166 {
    is_in_breach =
      lake.heap.rods[stem].nodes.any(node => radius_of(node.at - survey.spot_of(breach)) < 7.0)
    if is_in_breach { lake.sink(stem, around(F64(stem), 70.0)) }
  }

  expect (lake.next_patch().part - breach + 1).floor_mod(16) <= 2
}

test "she moves away from a hand, and doesn't patch near it, though the rim is lowest there" {
  set_time_limit(120s)
  var lake = Lake(1)
  pressed = survey.spot_of(4)
  lake.wait(2, intent: :press(pressed))
  expect lake.bird.body.distance_to(pressed) > 24.0
  expect lake.next_patch(intent: :press(pressed)).part is not 2..=6
  expect lake.rim().parts[4].height < lake.rim().parts[lake.bird.part].height
}

test "she dives for sunk stems, even right under the nest of a shallow or a deep lake" {
  set_time_limit(120s)
  var lake = Lake(1)
  lake.set_depth(each(30, 80))
  for stem in 166..170 { lake.sink(stem, around(F64(stem), F64(stem - 166) * 8.0)) }
  lake.wait(1)
  expect lake.census.tally().sunk == 4
  for _ in 0..2 { expect lake.next_patch().stem >= 166 }
}

test "the stem in her bill is carried, and the hand can't take it from her" {
  set_time_limit(120s)
  var lake = Lake(1)
  stem = lake.wait_until_she_carries()
  lake.pull(stem, around(0.0, 80.0, 80.0), 1)
  expect lake.hand == :away and lake.census.places[stem] == :carried
  expect (lake.heap.rods[stem].middle() - lake.bird.body.bill).length() < 5.0
}

test "with every stem sunk, she lays a first one, which is adrift while it's alone" {
  set_time_limit(120s)
  var lake = Lake(1)
  for stem in 0..stem_count { lake.sink(stem, around(F64(stem), 40.0 + F64(stem) * 0.4)) }
  lake.wait(1)
  expect lake.census.tally() == census.Tally { nest: 0, adrift: 0, sunk: stem_count, carried: 0 }
  patch = lake.next_patch()
  lake.step()
  expect lake.census.places[patch.stem] == :adrift and lake.census.tally().nest == 0
}

// Most of the stems float up again, in a ring round the reeds. That joins the nest whenever it
// brushes it, so the count alone could be high with nothing built.
test "left alone after a total wreck, she builds a nest of twenty stems in three minutes" {
  set_time_limit(480s)
  var lake = handling.wreck(each(1, 2, 3, 4))
  lake.step()
  expect lake.census.tally().nest == 0
  for _ in 0..3 * 60 * 60 {
    lake.step()
    expect lake.census.tally().nest != 1
  }

  nest = List.filled_by(stem_count, id => id).filter(id => lake.census.places[id] == :nest)
  expect nest.count(id => radius_of(lake.heap.rods[id].middle()) < 32.0) >= 20
  lake.check_stems()
}

test "with nothing to fetch she works her way round the eggs" {
  set_time_limit(120s)
  var lake = Lake(1), quarters = Set<Int>()
  for _ in 0..4 { _ = lake.next_patch() }
  for _ in 0..6 {
    lake.wait(6)
    seat = space.bearing_to(lake.bird.body.at)
    if lake.bird.errand == :brooding { quarters.add(part_at(seat) / 4) }
  }

  expect quarters.size >= 2
}

test "of a hand and a bill that go for a stem at about the same time, just one gets it" {
  set_time_limit(120s)
  var lake = Lake(1), moments = Deque<Lake>()
  stem = lake.wait_until_she_carries(step: (edit now) => {
    moments.push_back(now)
    if moments.size > 2 { _ = moments.pop_front() }
    now.step()
  })

  // The hand comes a step before her bill would close, or in the very same step.
  is_sooner = each(true, false)
  lake = (if is_sooner { moments.pop_front() } else { moments.pop_back() }) else panic("she swam")
  lake.pull(stem, lake.heap.rods[stem].middle(), 1)
  expect (lake.hand.held_stem() == stem) == is_sooner
  expect (lake.bird.carried_stem() == stem) == not is_sooner
  expect lake.census.tally().carried == 1
}

// The space between two stems' surfaces, found without the lake's own contacts. It can be a little
// too large, as it only tries a point every few millimeters along the first.
fn gap_between(first: Rod, second: Rod) -> F64 {
  var least = 1000.0
  for i in 0..first.nodes.size - 1 {
    for j in 0..second.nodes.size - 1 {
      (start, run) = (second.nodes[j].at, second.nodes[j + 1].at - second.nodes[j].at)
      if (first.nodes[i].at - start).length() > 25.0 { continue }
      for k in 0..=40 {
        from_start = first.along(i, F64(k) / 40.0) - start
        share = (from_start.dot(run) / run.dot(run)).clamp(0.0, 1.0)
        least = min(least, (from_start - run * share).length())
      }
    }
  }

  least - first.radius - second.radius
}

fn Lake.check_stems(self) {
  for rod in @heap.rods {
    expect rod.nodes.all(node => radius_of(node.at) < 120.1 and -1.0 < node.at.z < 200.0)
  }

  for stem in 0..stem_count {
    rod = @heap.rods[stem]
    place = @census.places[stem]
    is_held = @hand.held_stem() == stem or @bird.carried_stem() == stem
    if place != :nest { expect (place == :carried) == is_held }
    if place == :sunk { expect rod.nodes.all(node => node.at.z < @water.level + 4.5) }
    if @census.chain_from(stem).get(1) is some(next) {
      expect gap_between(rod, @heap.rods[next]) < 0.15
    }

    if place == :nest or @bird.carried_stem() == stem { continue }
    for other in 0..stem_count {
      if @census.places[other] == :nest { expect gap_between(rod, @heap.rods[other]) > 0.099 }
    }
  }
}

// The rim is checked here too, as these runs are slow to make.
test "however roughly it's treated, a stem is in the nest just when it really touches it" {
  set_time_limit(240s)
  seed = each(1, 2, 3)
  var lake = Lake(seed), rng = random.new(seed)
  for _ in 0..30 {
    handling.handle_roughly(edit lake, edit rng)
    lake.check_stems()
    expect_real_heights(
      lake.rim(),
      lake.heap.rods[..stem_count],
      lake.census.places,
      lake.water.level,
    )
  }
}

// How high the stems on one side of the nest ride, on average, in calm water.
fn Lake.ride_of_side(self, bearing: F64) -> F64 {
  middles = @heap.rods[66..166].map(stem => stem.middle())
  side = middles.filter(middle => middle.dot(around(bearing, 1.0)) > 10.0)
  math.sum_of(side, middle => middle.z) / F64(side.size)
}

test "the side that she sits on rides lower" {
  var north = Lake(1), south = Lake(1)
  south.bird.body.at = around(-1.6, 17.0, 50.0)

  // A hand keeps her off the eggs, on the side that's away from it.
  north.hold_stray(around(-1.6, 38.0), 1)
  south.hold_stray(around(1.6, 38.0), 1)
  expect south.ride_of_side(-1.6) < north.ride_of_side(-1.6) - 0.4
  expect north.ride_of_side(1.6) < south.ride_of_side(1.6) - 0.4
}

test "in midwater, a waterlogged stem is sunk, and one that will float up is adrift" {
  var lake = Lake(1)
  for stem in [166, 167] {
    lake.sink(stem, around(F64(stem), 70.0))
    for edit node in lake.heap.rods[stem].nodes { node.at.z = 20.0 }
  }

  lake.heap.rods[167].soak = 0.1
  lake.step()
  expect lake.census.places[166..168] == [:sunk, :adrift]
}

test "as she settles after a patch, she rolls a stray egg back toward the others" {
  set_time_limit(120s)
  var lake = Lake(each(1, 3, 6))
  _ = lake.next_patch()
  shift = around(space.bearing_to(clutch.end_of(lake.egg_rods()[0])), 6.0, 2.0)
  lake.put_egg(0, lake.egg_middles()[0] + shift)
  for _ in 0..40 { lake.step() }
  strayed = radius_of(clutch.end_of(lake.egg_rods()[0]))
  lake.wait(2)
  expect strayed > 8.0 and radius_of(clutch.end_of(lake.egg_rods()[0])) < strayed - 2.0
}

test "she stays on the nest while a stem is held high over her, and then dropped" {
  var lake = Lake(1)
  lake.wait(1)
  over_her = lake.bird.body.at + space.up(50.0)
  lake.lay(166, over_her)
  holding = Intent.pull(Grip { stem: 166, segment: 3, share: 0.0 }, over_her)
  held_steps = each(30, 0)
  for step in 0..90 {
    lake.step(intent: if step < held_steps { holding } else { :rest })
    expect lake.bird.body.at.z - lake.water.level < 8.0
  }
}

test "she doesn't climb onto the stem in her own bill, when it swings over her back" {
  set_time_limit(120s)
  var lake = Lake(1)
  stem = lake.wait_until_she_carries()
  lake.lay(stem, lake.bird.body.at + space.up(27.0))
  for _ in 0..30 {
    lake.step()
    expect lake.bird.body.at.z < lake.water.level
  }
}

// The lake as she sits, as she swims home with a stem, and as she reaches out with it.
fn at_each_errand() -> List<Lake> {
  var lake = Lake(1)
  var moments: List<Lake> = [lake]
  _ = lake.wait_until_she_carries()
  moments.push(lake)
  lake.wait_until("she's home with a stem", now => now.bird.errand is :patching(_))
  moments + [lake]
}

// How high she and the hand are after a step that begins with a stem at this place.
fn Lake.heights_with(self, stem: StemId, middle: Point, intent: Intent) -> (F64, F64?) {
  var lake = copy self
  lake.lay(stem, middle, bearing: middle.x)
  lake.step(intent: intent)
  (lake.bird.body.at.z, lake.hand.place()?.z)
}

test "no weight rests on a stem that's held, and hers doesn't on one that's over her head" {
  set_time_limit(120s)
  var rng = random.new(1)
  far_off = around(0.0, 100.0, 42.0)
  for lake in at_each_errand() {
    stray = StemId(if lake.bird.carried_stem() == 166 { 167 } else { 166 })
    holding = Intent.pull(Grip { stem: stray, segment: 0, share: 0.0 }, far_off)
    for _ in 0..25 {
      near = lake.bird.body.at + around(rng.float() * 6.3, rng.float() * 14.0, rng.float() * 30.0)
      overhead = near + space.up(28.0 + rng.float() * 60.0)
      expect lake.heights_with(stray, near, holding).0
        == lake.heights_with(stray, far_off, holding).0
      expect lake.heights_with(stray, overhead, :rest) == lake.heights_with(stray, far_off, :rest)

      in_bill = lake.bird.carried_stem() else continue
      pressing = Intent.press(near)
      expect lake.heights_with(in_bill, near, pressing)
        == lake.heights_with(in_bill, far_off, pressing)
    }
  }
}

fn Lake.egg_middles(self) -> List<Point> {
  @egg_rods().map(egg => (egg.nodes[0].at + egg.nodes[1].at) / 2.0)
}

fn Lake.are_eggs_in(self) -> Bool { @egg_middles().all(middle => radius_of(middle) < 8.0) }

fn Lake.has_lost_an_egg(self) -> Bool { @eggs_line().contains("lost") }

// Seed 8 leaves an egg wedged where no nudge can move it.
test "three minutes after a dozen stems are pulled from under the eggs, all three are in" {
  set_time_limit(30m)
  var lake = Lake(each(1..=16))
  lake.wait(2)
  for stem in 0..12 {
    lake.wait(2, intent: :pull(Grip { stem, segment: 3, share: 0.0 }, space.up(42.0 + 40.0)))
  }

  lake.wait(3 * 60)
  expect lake.are_eggs_in() and not lake.has_lost_an_egg()
}

// The lake once she has brought in the first four strays.
fn with_nothing_to_fetch(seed: Int) -> Lake {
  var lake = Lake(seed)
  lake.wait_until_whole()
  lake
}

test "an egg that's set on the stems 14 cm out is back within a minute" {
  set_time_limit(240s)
  var lake = with_nothing_to_fetch(each(1, 3, 6))
  lake.put_egg(0, lake.on_stems(around(0.0, 14.0)))
  lake.wait(60)
  expect lake.are_eggs_in() and lake.eggs_line() == "3 dry"
}

// An egg that only rolls or is nudged goes about a centimeter in a step, at the most.
fn Lake.step_smoothly(edit self) {
  before = @egg_middles()
  @step()
  for egg, middle in @egg_middles() { expect (middle - before[egg]).length() < 1.2 }
}

test "wherever two eggs are lodged in the rim, they're back within a minute, and never jump" {
  set_time_limit(15m)
  seed = each(1, 2, 3)
  whole = with_nothing_to_fetch(seed)
  var rng = random.new(seed)
  for _ in 0..4 {
    var lake = copy whole
    for egg in [0, 1 + rng.below(2)] {
      lake.put_egg(
        egg,
        lake.on_stems(around(rng.float() * 6.3, 12.0 + rng.float() * 9.0), depth: 7.0),
      )
    }

    lake.wait(1)
    for _ in 0..59 * 60 { lake.step_smoothly() }
    expect lake.are_eggs_in() and lake.eggs_line() == "3 dry"
  }
}

// Moves the floor's stems onto the rim, which leaves a ring like the one that she rebuilds.
fn Lake.take_up_floor(edit self) {
  for stem in 0..66 {
    @lay(stem, around(F64(stem) * 2.4, 21.0, @water.level + 16.0), bearing: F64(stem) * 2.4)
    for _ in 0..8 { @step() }
  }

  @wait(2)
}

test "she leaves an egg on the rim when there's no floor to bring it to" {
  set_time_limit(240s)
  var ring = with_nothing_to_fetch(1)
  ring.take_up_floor()
  ring.wait_until("she shifts her weight", now => now.bird.is_shuffling())
  ring.wait(2)

  // This rim is tall and steep. At the other bearings, an egg rolls off without being touched.
  ledges = [0.5, 1.0, 4.5, 5.0]
  for bearing in List.filled_by(12, i => 0.5 * F64(i)) {
    var lake = copy ring
    lake.put_egg(0, lake.on_stems(around(bearing, 21.0), depth: 3.0))
    for _ in 0..20 * 60 {
      lake.step()
      expect lake.heap.rods[first_egg].nodes.all(node => node.load == space.origin)
      if lake.egg_middles()[0].z < lake.water.level - 10.0 { break }
    }

    if not ledges.has(bearing) { continue }
    expect lake.egg_middles()[0].z > lake.water.level and radius_of(lake.egg_middles()[0]) > 8.0
  }
}

fn Lake.stage(self) -> Stage? {
  if @bird.errand is :freeing(rescue) { rescue.stage } else { none }
}

// The first egg is deep in the rim, where no nudge can move it.
fn with_wedged_egg() -> Lake {
  var lake = with_nothing_to_fetch(1)
  lake.put_egg(0, lake.on_stems(around(0.0, 19.0), depth: 8.0))
  lake.wait(1)
  lake
}

test "she nudges a wedged egg first, and then has her bill at it, as the notebook says" {
  set_time_limit(120s)
  var lake = with_wedged_egg(), notes = List<Text>(), has_nudged = false
  for _ in 0..30 * 60 {
    lake.step_smoothly()
    has_nudged = has_nudged or lake.bird.is_shuffling()
    if lake.stage() is some(stage) {
      expect has_nudged and lake.census.tally().carried == 0
      expect stage == :stooping or (lake.bird.body.bill - lake.egg_middles()[0]).length() < 4.5
    }

    note: Text = lake.note()
    if notes.last() != note { notes.push(note) }
  }

  expect notes == [
    "Sitting on her eggs.",
    "Reaching for a stray egg.",
    "Working a stray egg free.",
    "Setting the egg down.",
    "Sitting on her eggs.",
  ]
  expect lake.are_eggs_in()
}

test "she lowers an egg that she has freed, so that it hardly drops when she lets go" {
  set_time_limit(120s)
  var lake = with_wedged_egg()
  lake.wait_until("she sets it down", now => now.note() == "Setting the egg down.")
  lifted = lake.egg_middles()[0]
  lake.wait_until("she lets go", now => not now.bird.has_in_bill(0))
  let_go = lake.egg_middles()[0]
  expect lifted.z - let_go.z > 3.0
  for _ in 0..30 {
    lake.step()
    expect let_go.z - lake.egg_middles()[0].z < 2.0
  }

  expect radius_of(lake.egg_middles()[0]) < 8.0
}

// Keeps the first egg or two where they are, as stems would that pinned them fast.
fn Lake.step_pinned(edit self, pinned_count: Int = 1, intent: Intent = :rest) {
  pinned = copy @heap.rods[first_egg..first_egg + pinned_count]
  @step(intent: intent)
  for id, rod in pinned { @heap.rods[first_egg + id] = rod }
}

test "she keeps trying an egg that's pinned fast, and brings in another meanwhile" {
  set_time_limit(240s)
  var lake = with_wedged_egg(), times_left = 0
  lake.put_egg(2, lake.on_stems(around(3.5, 19.0), depth: 8.0))
  for _ in 0..75 * 60 {
    was_lifting = lake.stage() == :lifting
    lake.step_pinned()
    if was_lifting and lake.note() == "Leaving the egg for now." { times_left += 1 }
  }

  expect times_left >= 2
  expect lake.egg_middles().map(middle => radius_of(middle) < 8.0) == [false, true, true]
}

test "a stem that comes adrift is soon patched in, whatever she's doing for a pinned egg" {
  set_time_limit(480s)
  var trying = with_wedged_egg()
  for stage in Stage.all {
    trying.wait_until("she's {stage.name}", now => now.stage() == stage, step: Lake.step_pinned)
    var lake = copy trying
    lake.pull_out_top_stems(1)
    for _ in 0..25 * 60 { lake.step_pinned() }
    expect lake.patch_count > trying.patch_count
  }
}

test "she leaves an egg while a hand is on the nest, but not for one that's far off" {
  set_time_limit(240s)
  var lake = with_wedged_egg()
  for _ in 0..20 * 60 {
    lake.step(intent: :press(around(1.8, 41.0)))
    expect lake.stage() is none
  }

  expect not lake.are_eggs_in()
  lake.wait(40, intent: :press(around(1.8, 90.0)))
  expect lake.are_eggs_in()
}

test "she brings in an egg that's chilling before the stems that were pulled from under it" {
  set_time_limit(15m)
  var lake = Lake(2)
  lake.wait(65)
  handling.thin_floor(edit lake, 20)
  expect lake.eggs_line() == "3 dry" and lake.warmths()[2].is_near(31.1, 0.1)
  expect radius_of(lake.egg_middles()[2]).is_near(9.5, 0.1)
  lake.wait(75)
  expect lake.are_eggs_in() and lake.census.tally().adrift > 0
  lake.wait_until("they've hatched", now => now.chicks.size == 3, seconds: 400)
  expect lake.eggs_line() == "3 hatched"
}

// What she does in turn, as she takes hold of an egg or lays a patch.
type Deed = egg(EggId) | patch

// Her next few deeds, while eggs are pinned fast.
fn Lake.deeds(edit self, count: Int, pinned_count: Int = 1) -> List<Deed> {
  var deeds = List<Deed>()
  for _ in 0..count * 60 * 60 {
    (was_stooping, patch_count) = (@stage() == :stooping, @patch_count)
    @step_pinned(pinned_count: pinned_count)
    if @patch_count > patch_count { deeds.push(:patch) }
    if was_stooping and @bird.errand is :freeing(rescue) and rescue.has_hold() {
      deeds.push(:egg(rescue.egg))
    }

    if deeds.size == count { break }
  }

  deeds
}

test "with ten stems adrift, she lays a patch between her tries at a chilled egg that's pinned" {
  set_time_limit(240s)
  var lake = with_wedged_egg()
  lake.pull_out_top_stems(10)
  lake.eggs[0] = living(8, 29)
  expect lake.deeds(4) == [:egg(0), :patch, :egg(0), :patch]
}

test "if a hand puts her off a chilled egg before she has hold, she tries it before a patch" {
  set_time_limit(120s)
  var lake = with_wedged_egg()
  lake.pull_out_top_stems(10)
  lake.eggs[0] = living(8, 29)
  lake.wait_until(
    "she reaches for it",
    now => now.note() == "Reaching for a stray egg.",
    step: Lake.step_pinned,
  )

  for _ in 0..15 {
    lake.step_pinned(intent: :press(around(1.8, 41.0)))
    expect not lake.bird.has_in_bill(0)
  }

  expect lake.bird.errand == :brooding and lake.deeds(1) == [:egg(0)]
}

test "with ten stems adrift, she doesn't take a dead egg in her bill until they're all in" {
  set_time_limit(480s)
  var lake = with_wedged_egg()
  lake.pull_out_top_stems(10)
  lake.eggs = [Egg.dead, living(0, 36), living(0, 36)]
  while lake.deeds(1) == [:patch] { expect lake.patch_count < 30 }
  expect lake.bird.has_in_bill(0) and lake.census.tally().nest == stem_count
}

test "an egg that's pinned doesn't make another chilled one wait for a stem" {
  set_time_limit(240s)
  var lake = with_wedged_egg()
  lake.put_egg(1, lake.on_stems(around(3.5, 19.0), depth: 8.0))
  lake.pull_out_top_stems(10)
  lake.eggs = [living(8, 29), living(8, 29), living(8, 36)]
  expect lake.deeds(3, pinned_count: 2) == [:egg(1), :egg(0), :patch]
}

type Limit = outside_reeds | too_deep | no_floor | hand_on_nest | hand_by_egg

test "she goes on fetching past a chilled egg that's past saving, has no floor or is near a hand" {
  set_time_limit(480s)
  whole = with_nothing_to_fetch(1)
  for limit in Limit.all {
    var lake = copy whole
    if limit == :no_floor { lake.take_up_floor() }
    lake.pull_out_top_stems(5)
    lake.eggs[0] = living(8, 29)
    (place, intent) = match limit {
      :outside_reeds => (around(0.0, 34.0, 46.0), Intent.rest)
      :too_deep => (around(0.0, 14.0, 37.0), Intent.rest)
      :no_floor => (around(0.0, 14.0, 62.0), Intent.rest)
      :hand_on_nest => (around(0.0, 14.0, 62.0), Intent.press(around(1.8, 41.0)))
      :hand_by_egg => (around(0.0, 28.0, 62.0), Intent.press(around(0.0, 45.0)))
    }

    patch_count = lake.patch_count
    for _ in 0..20 * 60 {
      lake.put_egg(0, place)
      lake.step(intent: intent)
      expect lake.stage() is none
    }

    expect lake.patch_count > patch_count
  }
}

// The living eggs that are below 30 degrees, 8 cm out or more, and not past saving.
fn Lake.chilling_strays(self) -> List<EggId> {
  middles = @egg_middles()
  egg_ids.filter(id => {
    @eggs[id] is :living(embryo)
      and embryo.warmth < 30 * 600
      and 8.0 <= radius_of(middles[id]) <= 32.0
      and middles[id].z >= @water.level - 4.0
  })
}

// Strays of any warmth turn up at any point in an errand, with more stems out than she can fetch.
test "no chilled stray waits for a stem or is lost, and no other egg comes before one" {
  set_time_limit(15m)
  seed = each(1, 2, 3)
  whole = with_nothing_to_fetch(seed)
  var rng = random.new(seed), rescue_count = 0
  for _ in 0..3 {
    var lake = copy whole, steps_left_out = [0; 3]
    lake.pull_out_top_stems(16)
    lake.wait(rng.between(1, 12))
    for id in 0..3 {
      lake.eggs[id] = if rng.chance(0.2) { :dead } else { living(8, rng.between(22, 36)) }

      // A nudge brings most eggs in, so the first is put deep in the rim.
      if id == 0 {
        lake.put_egg(id, lake.on_stems(around(rng.float() * 6.3, 19.0), depth: 8.0))
      } else if rng.chance(0.5) {
        place = around(rng.float() * 6.3, 12.0 + rng.float() * 9.0)
        lake.put_egg(id, lake.on_stems(place, depth: if rng.chance(0.5) { 7.0 } else { 2.0 }))
      }
    }

    for _ in 0..80 * 60 {
      (before, strays) = (lake.bird.errand, lake.chilling_strays())
      lake.step()
      if before == :brooding and lake.bird.errand is :fetching(_) { expect strays.is_empty() }
      if before == :brooding and lake.bird.errand is :freeing(rescue) {
        expect strays.has(rescue.egg)
        rescue_count += 1
      }

      is_home = lake.bird.errand is :brooding | :freeing(_)
      for id, edit steps in steps_left_out {
        steps = if strays.has(id) { steps + Int(is_home) } else { 0 }
        expect steps < 60 * 60
      }
    }

    expect not lake.has_lost_an_egg() and lake.census.tally().adrift > 0
  }

  expect rescue_count > 0
}

type Upset = wake | flood | ebb | press | pull

test "no egg is lost for what the watcher does while she has one in the air" {
  set_time_limit(480s)
  var lifting = with_wedged_egg()
  lifting.wait_until("she lifts it", now => now.stage() == :lifting, step: Lake.step_smoothly)
  lifting.wait_until("it's 15 cm out", now => radius_of(now.egg_middles()[0]) <= 15.0)
  for upset in Upset.all {
    var lake = copy lifting
    match upset {
      :wake => lake.water.wake_time = lake.water.time - 1.6
      :flood => lake.set_depth(80)
      :ebb => lake.set_depth(30)
      :press => lake.wait(3, intent: :press(around(0.0, 22.0)))
      :pull => lake.pull(0, around(0.0, 85.0, 55.0), 3)
    }

    lake.wait(20)
    expect lake.are_eggs_in() and lake.eggs_line() == "3 dry"
  }
}

fn Lake.is_she_sitting(self) -> Bool { @bird.is_sitting(@hand) }

// The way that each egg points, as seen from above.
fn Lake.egg_bearings(self) -> List<F64> {
  @heap.rods[first_egg..].map(egg => space.bearing_to(egg.nodes[1].at - egg.nodes[0].at))
}

test "with no errand she lies on the eggs, and sometimes steps off them and turns them" {
  set_time_limit(120s)
  var lake = with_nothing_to_fetch(each(1, 3)), steps_on = 0, steps_off = 0
  var turned = List.filled(3, 0.0)
  for _ in 0..32 * 60 {
    before = lake.egg_bearings()
    lake.step()
    expect lake.is_she_sitting()
    body = lake.bird.body
    if body.stance < 1.0 and radius_of(body.at) < 4.0 { steps_on += 1 }
    if body.stance > 4.0 and radius_of(body.at) > 9.0 and radius_of(body.bill) < 7.0 {
      steps_off += 1
      for egg, bearing in lake.egg_bearings() {
        turned[egg] += space.turn_between(before[egg], bearing)
      }
    }
  }

  expect steps_on > 20 * 60 and steps_off > 4 * 60
  expect turned.all(angle => angle > 1.0) and lake.are_eggs_in()
}

test "a hand within 42 cm of the middle keeps her off the eggs, and one further out doesn't" {
  set_time_limit(120s)
  var lake = with_nothing_to_fetch(1)
  lake.wait(3, intent: :press(around(1.8, 41.9)))
  expect not lake.is_she_sitting() and radius_of(lake.bird.body.at) > 9.0
  lake.wait(3, intent: :press(around(1.8, 42.1)))
  expect lake.is_she_sitting() and radius_of(lake.bird.body.at) < 4.0
}

fn Lake.eggs_line(self) -> Text { words.eggs(Scene.of(self)) }

// Each living egg's warmth, in degrees.
fn Lake.warmths(self) -> List<F64> {
  @eggs.filter_map(life => if life is :living(embryo) { F64(embryo.warmth) / 600.0 } else { none })
}

fn living(day: Int, degrees: Int) -> Egg {
  :living(Embryo { growth: day * 900, warmth: degrees * 600 })
}

test "under her, an egg cools if it's awash, or astray even past saving, and the others warm" {
  var lake = Lake(1, eggs: [living(8, 30); 3])
  (place, degrees) =
    each((around(0.0, 14.0, 62.0), 29.6), (around(0.0, 50.0, 50.0), 29.6), (space.up(30.0), 28.0))
  for _ in 0..2 * 60 {
    lake.put_egg(0, place)
    lake.step()
  }

  expect lake.warmths() == [degrees, 31.0, 31.0]
}

test "a hand that keeps her off the eggs kills them, and she goes on patching" {
  set_time_limit(480s)
  var lake = Lake(1)
  holding = lake.holding_stray(around(space.bearing_to(lake.heap.rods[166].middle()), 38.0))
  for step in 1..=150 * 60 {
    lake.step(intent: holding)
    expect not lake.is_she_sitting()
      and lake.eggs.all(life => (life == :dead) == (step >= 140 * 60))
  }

  expect lake.patch_count >= 3 and lake.census.tally().nest == 169 and lake.eggs_line() == "3 dead"
  lake.wait_until_whole()
  lake.wait(30)
  expect lake.is_she_sitting() and lake.eggs_line() == "3 dead"
}

test "a ripe egg that's astray hatches once she has brought it in and let go, and is then gone" {
  set_time_limit(240s)
  var lake = with_nothing_to_fetch(1)
  (place, depth) = each((around(0.0, 14.0), 0.0), (around(0.0, 19.0), 8.0))
  lake.put_egg(0, lake.on_stems(place, depth: depth))
  lake.eggs[0] = living(28, 36)
  lake.put_egg(2, space.at_height(lake.egg_middles()[2], 2.0))
  var was_held_in_cup = false
  for _ in 0..60 * 60 {
    lake.step()
    is_in = radius_of(clutch.middle_of(lake.heap.rods[first_egg])) < 8.0
    is_held = lake.stage() is some(stage) and stage != :stooping
    was_held_in_cup = was_held_in_cup or (is_in and is_held)
    expect (lake.eggs[0] == :hatched) == (is_in and not is_held)
    if lake.eggs[0] == :hatched { break }
  }

  expect lake.eggs_line() == "1 dry, 1 lost, 1 hatched" and (was_held_in_cup or depth == 0.0)

  // Wherever the hatched egg is put, nothing else goes any differently.
  var other = copy lake
  for edit node in other.heap.rods[first_egg].nodes { node.at.z += 50.0 }
  lake.wait(5)
  other.wait(5)
  expect lake.heap.rods[..first_egg] == other.heap.rods[..first_egg]
  expect lake.heap.contacts.all(found => found.a.rod != first_egg and found.b.rod != first_egg)
}

// She has just tucked in a stem, and one more is adrift.
fn just_sat_down() -> Lake {
  var lake = Lake(1)
  for _ in 0..3 { _ = lake.next_patch() }
  lake.wait_until("she sits down", now => now.bird.errand == :brooding)
  expect lake.census.tally().adrift == 1
  lake
}

fn Lake.note(self) -> Text { words.bird(Scene.of(self)) }

fn Lake.seconds_until_she_leaves(edit self) -> F64 {
  start = @water.time
  @wait_until("she gets up", now => now.bird.errand != :brooding)
  expect @bird.errand is :fetching(_)
  @water.time - start
}

test "she warms cold eggs to 33 degrees before she fetches a stem, but for 20 seconds at most" {
  set_time_limit(120s)
  sat = just_sat_down()
  for (degrees, seconds, warmed) in [(28, 10.0, 33.0), (21, 20.0, 31.0)] {
    var lake = copy sat
    lake.eggs = [living(8, degrees); 3]
    lake.wait(5)
    expect lake.note() == "Warming eggs before fetching."
    expect lake.seconds_until_she_leaves().is_near(seconds - 5.0, 0.05)
    expect lake.warmths().all(warmth => warmth.is_near(warmed, 0.05))
  }
}

test "a cold egg keeps her sitting only if it's alive, dry and under her, or a chilled stray" {
  set_time_limit(120s)
  sat = just_sat_down()
  cases: List<(Egg, Point?, F64)> = [
    (living(8, 28), none, 10.0),
    (Egg.dead, none, 2.5),
    (living(8, 21), some(around(0.0, 50.0, 60.0)), 2.5),
    (living(8, 32), some(around(0.0, 20.0, 62.0)), 2.5),
    // This one is chilled, so she nudges it and then goes to it.
    (living(8, 21), some(around(0.0, 20.0, 62.0)), 8.0),
    (living(8, 21), some(space.up(30.0)), 2.5),
  ]

  for (life, place, seconds) in cases {
    var lake = copy sat
    lake.eggs = [life, living(6, 36), living(4, 36)]
    lake.wait_until("she gets up", now => now.bird.errand != :brooding, step: (edit now) => {
      if place is some(middle) { now.put_egg(0, middle) }
      now.step()
    })

    expect (lake.water.time - sat.water.time).is_near(seconds, 0.05)
  }
}

test "her 20 seconds of sitting add up across a hand's visit, and begin again after an errand" {
  set_time_limit(120s)
  var lake = just_sat_down()
  lake.eggs = [living(8, 12); 3]
  lake.wait(1)
  lake.wait(1, intent: :press(around(1.8, 41.0)))
  expect lake.note() == "Kept off eggs by your hand."
  expect lake.seconds_until_she_leaves().is_near(19.0, 0.05)

  _ = lake.next_patch()
  lake.pull_out_top_stems(1)
  lake.wait_until("she sits down", now => now.bird.errand == :brooding)
  expect lake.seconds_until_she_leaves().is_near(20.0, 0.05)
}

test "cold eggs don't call her back from an errand, or move its patch" {
  set_time_limit(120s)
  var warm = Lake(1)
  warm.wait_until("she gets up", now => now.bird.errand != :brooding)
  var cold = copy warm
  cold.eggs = [living(8, 15); 3]
  expect cold.next_patch() == warm.next_patch() and cold.heap == warm.heap
}

fn Lake.are_chicks_aboard(self) -> Bool {
  @chicks.all(one => {
    one.doing == :riding
      and @bird.body.distance_to(one.at) < 12.0
      and one.at.z > @bird.body.at.z + 4.0
  })
}

// No chick is ever lost, jumps or goes under. She can swim a centimeter in a step as she turns.
fn Lake.step_with_chicks(edit self, intent: Intent = :rest) {
  before = @chicks.map(one => one.at)
  @step(intent: intent)
  expect @chicks.size == @eggs.count(life => life == :hatched)
  for id, one in @chicks {
    expect one.at.z >= @water.height_at(one.at)
    if id < before.size { expect (one.at - before[id]).length() < 1.5 }
  }
}

fn last_rotten_stem(lake: Lake) -> StemId {
  handling.rotten_stems(lake).last() else panic("one in five is rotten")
}

test "left alone she hatches all three, and they bob while she dives and then come aboard" {
  set_time_limit(15m)
  var lake = Lake(1)
  for step in 1..=8 * 60 * 60 {
    lake.step_with_chicks()
    expect lake.chicks.size <= [300, 330, 360].count(seconds => step >= seconds * 60)
  }

  expect lake.eggs_line() == "3 hatched" and lake.chicks.size == 3 and lake.are_chicks_aboard()
  lake.wait_until_whole()
  expect lake.note() == "Resting with her chicks."

  stem = last_rotten_stem(lake)
  lake.sink(stem, around(0.0, 60.0))
  lake.wait_until(
    "she's 25 cm down",
    now => now.bird.body.at.z <= now.water.level - 25.0,
    step: Lake.step_with_chicks,
  )
  lake.wait_until("she comes up", now => not now.bird.body.is_diving, step: (edit now) => {
    expect now.chicks.all(one => one.at.z == now.water.height_at(one.at))
    now.step_with_chicks()
  })

  came_up = lake.water.time
  expect lake.next_patch().stem == stem
  while lake.water.time < came_up + 20.0 { lake.step_with_chicks() }
  expect lake.are_chicks_aboard() and lake.census.tally().nest == stem_count
}

// All three have just hatched together, with the first strays still out.
fn with_chicks(seed: Int) -> Lake {
  var lake = Lake(seed)
  lake.wait(1)
  lake.eggs = [living(28, 36); 3]
  lake.step_with_chicks()
  expect lake.chicks.size == 3
  lake
}

test "chicks that hatch as she leaves wait in the nest, and then ride out with her" {
  set_time_limit(120s)
  var lake = with_chicks(1)
  _ = lake.wait_until_she_carries(step: Lake.step_with_chicks)
  expect lake.chicks.all(one => one.doing == :waiting and radius_of(one.at) < 8.0)
  expect lake.chicks.all(one => one.at.z > lake.water.level + 2.0)
  lake.wait_until("she lays it", now => now.patch_count == 1, step: Lake.step_with_chicks)
  _ = lake.wait_until_she_carries(step: Lake.step_with_chicks)
  expect lake.are_chicks_aboard() and radius_of(lake.bird.body.at) > 30.0
}

test "she's off an egg when it cracks, and until its chick is out" {
  set_time_limit(120s)
  var lake = with_nothing_to_fetch(1)
  lake.eggs[0] = :living(Embryo { growth: 28 * 900 - 5 * 60 })
  lake.wait_until("it hatches", now => now.chicks.size == 1, step: Lake.step_with_chicks)
  lake.wait_until("it's out", now => now.chicks[0].doing is not :hatching(_), step: (edit now) => {
    expect radius_of(now.bird.body.at) > 9.0 and now.is_she_sitting()
    now.step_with_chicks()
  })

  for _ in 0..4 * 60 { lake.step_with_chicks() }
  expect lake.are_chicks_aboard()
}

test "chicks move no stem, and change neither the count nor the rim" {
  set_time_limit(120s)
  var lake = with_chicks(2)
  lake.wait(4)
  var other = copy lake
  for edit one in other.chicks { (one.at, one.doing) = (around(1.0, 90.0, 42.0), :swimming) }
  lake.wait(15)
  other.wait(15)
  expect lake.heap == other.heap and lake.census.places == other.census.places
  expect lake.rim() == other.rim() and other.are_chicks_aboard()
}

test "however roughly it's treated, chicks stay up, and are aboard within 20 seconds of a dive" {
  set_time_limit(15m)
  seed = each(1, 2, 3)
  var lake = with_chicks(seed), rng = random.new(seed), dive_count = 0, steps_astray = 0
  for round in 0..80 {
    if round % 16 == 0 {
      lake.sink(last_rotten_stem(lake), around(rng.float() * 6.3, rng.float() * 110.0))
    }

    handling.stir_water(edit lake, edit rng)
    intent: Intent = if round % 8 == 0 { handling.any_intent(edit rng) } else { :rest }
    for _ in 0..2 * 60 {
      was_diving = lake.bird.body.is_diving
      lake.step_with_chicks(intent: intent)
      is_diving = lake.bird.body.is_diving
      dive_count += Int(is_diving and not was_diving)
      steps_astray = if is_diving or lake.are_chicks_aboard() { 0 } else { steps_astray + 1 }
      expect steps_astray < 20 * 60
    }
  }

  expect dive_count >= 2
}

// How far each egg's middle is above the top of the stems that are round it.
fn Lake.egg_clearances(self) -> List<F64> {
  @egg_middles().map(middle => middle.z - @water.level - @height_near(middle))
}

test "the eggs stay on the floor if the lake falls or a wake comes while she's turning them" {
  set_time_limit(240s)
  var turning = with_nothing_to_fetch(1)
  turning.wait_until("she turns the eggs", now => now.bird.is_turning)
  for upset in [Upset.ebb, :wake] {
    var lake = copy turning
    if upset == :ebb { lake.set_depth(30) } else { lake.water.wake_time = lake.water.time - 1.6 }
    for _ in 0..4 * 60 {
      lake.step()
      for egg, clearance in lake.egg_clearances() {
        expect clearance.is_near(turning.egg_clearances()[egg], 2.5)
      }
    }
  }
}
