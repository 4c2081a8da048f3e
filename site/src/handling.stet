// Ways of mistreating a lake, which the tests share with the long runs in slow/. The page never
// uses them.
import random { Rng }

import ./chain { StemId, stem_count }
import ./hand { Grip, Intent }
import ./heap { Heap }
import ./lake { Lake }
import ./space { around }
import ./water { Depth, Water }
import ./weave

// A pull on any stem toward any place, or a press anywhere on the nest.
pub fn any_intent(edit rng: Rng) -> Intent {
  place = around(rng.float() * 6.3, rng.float() * 150.0, rng.float() * 200.0 - 50.0)
  grip = Grip { stem: StemId(rng.below(stem_count)), segment: rng.below(6), share: rng.float() }
  if rng.chance(0.7) { :pull(grip, place) } else { :press(place * 0.25) }
}

// May change the depth, and may send a wake.
pub fn stir_water(edit lake: Lake, edit rng: Rng) {
  if rng.chance(0.2) { lake.set_depth(Depth(rng.between(30, 80))) }
  if rng.chance(0.2) { lake.send_wake() }
}

// One pull or press of up to a second and a half, in water that may be stirred.
pub fn handle_roughly(edit lake: Lake, edit rng: Rng) {
  stir_water(edit lake, edit rng)
  intent = any_intent(edit rng)
  for _ in 0..rng.between(1, 90) { lake.step(intent: intent) }
}

// Pulls the floor's first stems out by their ends, which takes three seconds for each.
pub fn thin_floor(edit lake: Lake, count: Int) {
  for stem in 0..count {
    tip = lake.heap.rods[stem].nodes[6].at
    toward = around(space.bearing_to(tip), 100.0, lake.water.level + 10.0)
    pull = Intent.pull(Grip { stem: StemId(stem), segment: 5, share: 0.5 }, toward)
    for step in 0..3 * 60 {
      lake.step(intent: if step < 150 { pull } else { :rest })
    }
  }
}

// The stems of the nest that would sink if they were soaked through. About one in five would.
pub fn rotten_stems(lake: Lake) -> List<StemId> {
  List.filled_by(stem_count, id => StemId(id)).filter(id => {
    lake.census.places[id] == :nest and lake.heap.rods[id].kind is :stem(_, sodden) and sodden > 1.0
  })
}

// A lake whose own stems are soaked through, and lie in a spiral on the bed.
pub fn wreck(seed: Int) -> Lake {
  water = Water {}
  var heap = Heap { rods: weave.nest(seed, water.level) }
  for id, edit stem in heap.rods[..stem_count] {
    places = weave.arc(around(F64(id), 40.0 + 0.4 * F64(id), 0.5), F64(id), stem.span, 0.0)
    for i, edit node in stem.nodes { node.at = places[i] }
    stem.soak = 1.0
  }

  heap.feel(water)
  Lake.of(water, heap)
}
