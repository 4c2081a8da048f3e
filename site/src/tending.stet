// Her care of the eggs as she broods. She nudges them inward, steadies them, and turns them. Each
// of these only loads an egg's nodes, so it comes between Heap.feel and Heap.settle.
import ./bird { Bird }
import ./census { Place }
import ./chain { stem_count }
import ./clutch { Clutch, egg_ids, end_of, middle_of }
import ./hand { Hand }
import ./heap { Heap }
import ./rod { Rod, are_same_rods, gravity }
import ./space { at_height, radius_of, up }
import ./water { Water }
import ./weave { egg_count, first_egg }

// An egg whose end is nearer the middle than this needs no nudge.
const snug_radius = 4.5

// She rolls an egg at this many centimeters a second, and pushes this much harder for each one that
// it falls short. She lifts it too, or it would stick in a groove between two stems.
const rolling_speed = 14.0
const rolling_firmness = 110.0
const rolling_lift = 3.0 * gravity

// With this drag, an egg that she has nudged up comes down gently.
const steadying_drag = 25.0

// As she turns an egg she takes most of its weight, or friction would stop it, and her drag holds
// it in place. The lift and the push are in multiples of gravity.
const turning_lift = 2.1
const turning_push = 2.5
const turning_drag = 800.0

pub fn tend_eggs(edit heap: Heap, places: [Place], water: Water, bird: Bird, hand: Hand) {
  claim are_same_rods(heap.rods, old heap.rods)

  if bird.is_shuffling() { nudge_eggs(edit heap.rods, places, water.level) }
  if bird.is_sitting(hand) { steady_eggs(edit heap, places, water, bird.is_turning) }
}

// She goes by where each egg's end is, and not its middle. She leaves one that's past saving, and
// won't roll one toward a hole.
fn nudge_eggs(edit rods: [Rod], places: [Place], level: F64) {
  claim are_same_rods(rods, old rods)

  for egg in 0..egg_count {
    end = end_of(rods[first_egg + egg])
    if radius_of(end) < snug_radius { continue }
    all = Clutch.of(rods, places, level)
    if not all.is_gone(egg) and all.has_floor(clutch.berth_at(space.bearing_to(end))) {
      roll_inward(edit rods[first_egg + egg])
    }
  }
}

// Its end is drawn in at the rolling speed, and the rest of it in proportion.
fn roll_inward(edit egg: Rod) {
  end_radius = radius_of(end_of(egg))
  for edit node in egg.nodes {
    inward = at_height(node.at, 0.0) * (-rolling_speed / end_radius)
    node.load += up(rolling_lift) + (inward - node.velocity) * rolling_firmness
  }
}

fn steady_eggs(edit heap: Heap, places: [Place], water: Water, is_turning: Bool) {
  claim are_same_rods(heap.rods, old heap.rods)

  all = Clutch.of(heap.rods, places, water.level)
  for egg in egg_ids.filter(egg => all.is_in_cup(egg)) {
    id = first_egg + egg
    for edit node in heap.rods[id].nodes { node.drag = steadying_drag }
    if is_turning and can_be_turned(heap, id, water) { turn(edit heap.rods[id]) }
  }
}

// Turning holds an egg in place, so it's only for one that lies dry on a floor that's still.
fn can_be_turned(heap: Heap, rod_id: Int, water: Water) -> Bool {
  water.is_calm()
    and clutch.wetness_of(heap.rods[rod_id], water) == :dry
    and heap.contacts.any(found => found.a.rod < stem_count and found.b.rod == rod_id)
}

// It goes round its own middle.
fn turn(edit egg: Rod) {
  middle = middle_of(egg)
  for edit node in egg.nodes {
    round = up(1.0).cross(node.at - middle).normalize_or_zero()
    (node.load, node.drag) = ((up(turning_lift) + round * turning_push) * gravity, turning_drag)
  }
}
