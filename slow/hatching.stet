// Leaves eight nests alone until they hatch, and then has her dive from under her chicks.
// Run `stet build slow/hatching.stet && tmp/hatching`. It takes minutes.
import parallel

import ../site/src/chain { StemId, stem_count }
import ../site/src/hand { Grip }
import ../site/src/handling
import ../site/src/lake { Lake }
import ../site/src/scene { Scene }
import ../site/src/space { around }
import ../site/src/words

type Fault { what: Text }

fn insist(is_so: Bool, what: Str) {
  if not is_so { fail Fault { what } }
}

fn has_three_aboard(lake: Lake) -> Bool { lake.chicks.count(one => one.doing == :riding) == 3 }

// Returns the time at which each egg hatched.
fn incubate(edit lake: Lake) -> List<Int> {
  var steps = List<Int>()
  for step in 1..=8 * 60 * 60 {
    lake.step()
    while steps.size < lake.chicks.size { steps.push(step) }
  }

  insist(words.eggs(Scene.of(lake)) == "3 hatched", "not all hatched")
  insist(has_three_aboard(lake), "not all aboard at eight minutes")
  for i, step in steps { insist(step >= (300 + 30 * i) * 60, "one hatched early") }
  steps.map(step => step / 60)
}

// The hand pulls out the highest rotten stem, and holds it on the bed until it's soaked through.
fn sink_a_stem(edit lake: Lake) -> StemId {
  rotten = handling.rotten_stems(lake)
  stem = rotten.max_by(id => lake.heap.rods[id].middle().z) else panic("one in five is rotten")
  grip = Grip { stem, segment: 3, share: 0.0 }
  bearing = space.bearing_to(lake.heap.rods[stem].middle())
  for _ in 0..3 * 60 { lake.step(intent: :pull(grip, around(bearing, 85.0, 60.0))) }
  for _ in 0..30 * 60 { lake.step(intent: :pull(grip, around(bearing, 60.0, 1.0))) }
  lake.step()
  insist(lake.census.places[stem] == :sunk, "the stem didn't sink")
  stem
}

// Returns the longest that her chicks took to get aboard once she was up, in seconds.
fn fetch(edit lake: Lake, stem: StemId) -> F64 {
  var is_laid = false, has_dived = false, steps_apart = 0, longest = 0
  for _ in 0..90 * 60 {
    lowest = lake.rim().lowest_reachable(lake.bird.part)
    if lake.step() is some(patch) and patch.stem == stem {
      insist(lowest == patch.part, "she didn't patch the lowest part")
      is_laid = true
    }

    insist(lake.chicks.all(one => one.at.z >= lake.water.height_at(one.at)), "a chick went under")
    has_dived = has_dived or lake.bird.body.is_diving
    steps_apart = if lake.bird.body.is_diving or has_three_aboard(lake) {
      0
    } else {
      steps_apart + 1
    }

    longest = max(longest, steps_apart)
    if is_laid and has_three_aboard(lake) and lake.census.tally().nest == stem_count {
      insist(has_dived and longest <= 20 * 60, "the chicks were slow to get aboard")
      return F64(longest) / 60.0
    }
  }

  fail Fault { what: "she didn't get every stem and chick back" }
}

fn story_of(seed: Int) -> Text {
  var lake = Lake(seed)
  times = incubate(edit lake).map(seconds => "{seconds}").join(", ")
  stem = sink_a_stem(edit lake)
  "hatched at {times} s, and they were aboard {fetch(edit lake, stem).to_fixed(1)} s after her dive"
}

// Whether all went well, and a line that says how it went.
fn ending_of(seed: Int) -> (Bool, Text) {
  story = story_of(seed) catch fault { return (false, "nest {seed} failed: {fault.what}") }
  (true, "nest {seed} {story}")
}

fn main() -> u8 {
  endings = parallel.map(List.filled_by(8, i => i + 1), seed => ending_of(seed))
  for (_, line) in endings { Console.print(line) }
  if endings.all(((is_well, _)) => is_well) { 0 } else { 1 }
}
