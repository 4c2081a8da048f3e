// The helpers that the lake's tests share. The tests themselves are in lake/, by subject.
import math

import ./egg { Embryo }
import ./hand { Grip }
import ./rescue { Stage }
import ./rim_model { real_heights }
import ./scene { Scene }
import ./space { Point, around }
import ./words

// Making a lake

fn living(day: Int, degrees: Int) -> Egg {
  :living(Embryo { growth: day * 900, warmth: degrees * 600 })
}

// The lake once she has brought in the first four strays.
fn with_nothing_to_fetch(seed: Int) -> Lake {
  var lake = Lake(seed)
  lake.wait_until_whole()
  lake
}

// Waiting for her

fn Lake.wait(edit self, seconds: Int, intent: Intent = :rest) {
  for _ in 0..seconds * 60 { @step(intent: intent) }
}

// Takes steps until something is so, and fails if it isn't in time. `what` says what's awaited.
fn Lake.wait_until(
  edit self,
  what: Str,
  is_so: fn(Lake) -> Bool,
  seconds: Int = 30,
  step: fn(edit Lake) = step_at_rest,
) {
  for _ in 0..seconds * 60 {
    if is_so(self) { return }
    step(edit self)
  }

  panic("waited {seconds} seconds in vain until {what}")
}

fn step_at_rest(edit lake: Lake) { lake.step() }

// Returns the stem.
fn Lake.wait_until_she_carries(edit self, step: fn(edit Lake) = step_at_rest) -> StemId {
  @wait_until("she has a stem", now => now.bird.carried_stem() is not none, step: step)
  @bird.carried_stem() else panic("she has one")
}

// Waits for the bird's next patch, and checks it against the rim as it was just before, both as it
// was measured and as the stems really lay.
fn Lake.next_patch(edit self, intent: Intent = :rest) -> Patch {
  for _ in 0..30 * 60 {
    parts = copy @rim().parts
    (stems, places) = (copy @heap.rods[..stem_count], copy @census.places)
    patch = @step(intent: intent) else continue
    expect parts[patch.part].access == :reachable
    expect parts.all(part => part.access != :reachable or part.height >= parts[patch.part].height)

    real = real_heights(stems, places, @water.level)
    for id, part in parts {
      if part.access == :reachable { expect real[patch.part].least <= real[id].most }
    }

    laid_at = @heap.rods[patch.stem].middle()
    expect radius_of(laid_at - around(F64(patch.part) * 22.5.to_radians(), 21.0)) < 4.5
    return patch
  }

  panic("she didn't patch within half a minute")
}

// Checks each of her patches until every stem is in the nest. A few slip off and are fetched again.
// That can take longer than the eggs would, so they're kept young.
fn Lake.wait_until_whole(edit self) {
  most_patches = @patch_count + 2 * (stem_count - @census.tally().nest)
  while @census.tally().nest < stem_count {
    expect @patch_count < most_patches
    _ = @next_patch()
    @wait(2)
    for edit life in @eggs {
      if edit life is :living(embryo) { embryo.growth = min(embryo.growth, 10 * 900) }
    }
  }

  @check_stems()
}

// Doing what the watcher can

fn Lake.pull(edit self, stem: StemId, toward: Point, seconds: Int) {
  @wait(seconds, intent: :pull(Grip { stem, segment: 0, share: 0.5 }, toward))
}

// Holds one of the four strays 30 cm above the lake at a place, where it touches nothing.
fn Lake.holding_stray(edit self, place: Point) -> Intent {
  above = space.at_height(place, @water.level + 30.0)
  @lay(166, above, bearing: space.bearing_to(place))
  :pull(Grip { stem: 166, segment: 3, share: 0.0 }, above)
}

fn Lake.hold_stray(edit self, place: Point, seconds: Int) {
  holding = @holding_stray(place)
  @wait(seconds, intent: holding)
}

type Upset = wake | flood | ebb | press | pull

// The wake is sent just soon enough to be reaching the nest.
fn Lake.upset(edit self, upset: Upset) {
  match upset {
    :wake => @water.wake_time = @water.time - 1.6
    :flood => @set_depth(80)
    :ebb => @set_depth(30)
    :press => @wait(3, intent: :press(around(0.0, 22.0)))
    :pull => @pull(0, around(0.0, 85.0, 55.0), 3)
  }
}

// Putting things in place

// Lays a stem out straight and at rest, square to `bearing`.
fn Lake.lay(edit self, stem: StemId, middle: Point, bearing: F64 = 0.0) {
  edit rod = @heap.rods[stem]
  places = weave.arc(middle, bearing, rod.span, 0.0)
  for i, edit node in rod.nodes { (node.at, node.velocity) = (places[i], space.origin) }
  @heap.find_contacts(@bird.carried_stem())
}

// Lays a stem on the bed, soaked through. One that would float up again is made rotten.
fn Lake.sink(edit self, stem: StemId, place: Point) {
  edit rod = @heap.rods[stem]
  rod.soak = 1.0
  if rod.density() <= 1.0 { rod.kind = :stem(0.0, 1.3) }
  @lay(stem, space.at_height(place, 0.5))
}

// Takes the highest stems off the nest, and floats them round it in open water.
fn Lake.pull_out_top_stems(edit self, count: Int) {
  highest = List.filled_by(stem_count, id => id).sorted_by(id => -@heap.rods[id].middle().z)
  for i, stem in highest[..count] {
    bearing = F64(i) * math.tau / F64(count)
    @lay(stem, around(bearing, 72.0, @water.level), bearing: bearing)
  }
}

// Puts an egg at rest with its middle at a place, even in midair.
fn Lake.put_egg(edit self, id: EggId, middle: Point) {
  shift = middle - @egg_middles()[id]
  for edit node in @heap.rods[first_egg + id].nodes {
    (node.at, node.velocity) = (node.at + shift, space.origin)
  }

  @heap.find_contacts(@bird.carried_stem())
}

// Where an egg's middle is if it lies on top of the stems at a place, or `depth` centimeters down
// among them.
fn Lake.on_stems(self, place: Point, depth: F64 = 0.0) -> Point {
  space.at_height(place, @water.level + @height_near(place) + 2.6 - depth)
}

// Reading the eggs and the bird

// A check of the eggs would say nothing about one that had hatched.
fn Lake.egg_rods(self) -> [Rod] {
  expect not @eggs.has(:hatched)
  @heap.rods[first_egg..]
}

fn Lake.egg_middles(self) -> List<Point> {
  @egg_rods().map(egg => (egg.nodes[0].at + egg.nodes[1].at) / 2.0)
}

// How far above the lake the lowest egg is, going by each one's end.
fn Lake.freeboard(self) -> F64 {
  (@egg_rods().map(egg => clutch.end_of(egg).z).min() else panic("there are eggs")) - @water.level
}

fn Lake.are_eggs_in(self) -> Bool { @egg_middles().all(middle => radius_of(middle) < 8.0) }

// Each living egg's warmth, in degrees.
fn Lake.warmths(self) -> List<F64> {
  @eggs.filter_map(life => if life is :living(embryo) { F64(embryo.warmth) / 600.0 } else { none })
}

fn Lake.eggs_line(self) -> Text { words.eggs(Scene.of(self)) }

fn Lake.note(self) -> Text { words.bird(Scene.of(self)) }

fn Lake.stage(self) -> Stage? {
  if @bird.errand is :freeing(rescue) { rescue.stage } else { none }
}

fn Lake.is_she_sitting(self) -> Bool { @bird.is_sitting(@hand) }

// Reading the stems

// The highest that any of the nest stands above the lake, within 6 cm of a place.
fn Lake.height_near(self, place: Point) -> F64 {
  var highest = -100.0
  for stem in 0..stem_count {
    for node in @heap.rods[stem].nodes {
      if radius_of(node.at - place) < 6.0 { highest = max(highest, node.at.z - @water.level) }
    }
  }

  highest
}

// Each stem is in the nest just when it really touches it, and has its true place otherwise.
fn Lake.check_stems(self) {
  for rod in @heap.rods {
    expect rod.nodes.all(node => radius_of(node.at) < 120.1 and -1.0 < node.at.z < 200.0)
  }

  for stem in 0..stem_count {
    rod = @heap.rods[stem]
    place = @census.places[stem]
    is_held = @hand.held_stem() == stem or @bird.carried_stem() == stem
    if place != :nest { expect (place == :carried) == is_held }
    if place == :sunk { expect rod.nodes.all(node => node.at.z < @water.level + 4.5) }
    if @census.chain_from(stem).get(1) is some(next) {
      expect gap_between(rod, @heap.rods[next]) < 0.15
    }

    if place == :nest or @bird.carried_stem() == stem { continue }
    for other in 0..stem_count {
      if @census.places[other] == :nest { expect gap_between(rod, @heap.rods[other]) > 0.099 }
    }
  }
}

// The space between two stems' surfaces, found without the lake's own contacts. It can be a little
// too large, as it only tries a point every few millimeters along the first.
fn gap_between(first: Rod, second: Rod) -> F64 {
  var least = 1000.0
  for i in 0..first.nodes.size - 1 {
    for j in 0..second.nodes.size - 1 {
      (start, run) = (second.nodes[j].at, second.nodes[j + 1].at - second.nodes[j].at)
      if (first.nodes[i].at - start).length() > 25.0 { continue }
      for k in 0..=40 {
        from_start = first.along(i, F64(k) / 40.0) - start
        share = (from_start.dot(run) / run.dot(run)).clamp(0.0, 1.0)
        least = min(least, (from_start - run * share).length())
      }
    }
  }

  least - first.radius - second.radius
}
