// The whole scene: the water, the heap that floats in it, and the count of its stems.
import ./census { Census, Situation }
import ./chain { StemId, Touch, stem_count }
import ./contact { touching_gap }
import ./hand { Hand, Intent }
import ./heap { Heap, step_seconds }
import ./rim { Rim }
import ./rod { Rod }
import ./space { Point, radius_of }
import ./survey
import ./water { Water }
import ./weave { egg_count, mooring_radius, reed_count }

pub const first_egg = stem_count + reed_count
const rod_count = first_egg + egg_count

const settling_steps = 50

pub type Lake {
  pub readonly water: Water,
  pub readonly heap: Heap,
  pub readonly census: Census,
  pub readonly hand: Hand = :away,
}
  // No stem is ever made or lost.
  claim @heap.rods.size == rod_count

pub fn Lake.new(seed: Int) -> Lake {
  water = Water {}
  var heap = Heap { rods: weave.nest(seed, water.level) }
  for _ in 0..settling_steps {
    heap.feel(water)
    heap.settle()

    // Stopping everything dead keeps the stems from springing out as they're eased apart.
    for edit rod in heap.rods {
      for edit node in rod.nodes { node.velocity = space.origin }
    }
  }

  Lake { water, heap, census: take_census(heap, []) }
}

pub fn Lake.step(edit self, intent: Intent = :rest) {
  @water.advance(step_seconds)
  @heap.feel(@water)
  @hand = @hand.after(intent, edit @heap.rods[..stem_count], @water, step_seconds)
  @heap.settle()
  @census = take_census(@heap, [@hand.held_stem()])
}

pub fn Lake.set_depth(edit self, depth: water.Depth) { @water.wanted_depth = depth }

pub fn Lake.send_wake(edit self) { @water.send_wake() }

// Where each standing reed comes through the surface.
pub fn Lake.moorings(self) -> List<Point> {
  @heap.rods[stem_count..first_egg].map(reed => {
    nodes_up = (@water.level / reed.span).clamp(0.0, F64(reed.nodes.size) - 1.001)
    reed.along(nodes_up.floor().to_int_clamped(0, reed.nodes.size), nodes_up.floor_mod(1.0))
  })
}

pub fn Lake.rim(self) -> Rim {
  survey.measure(@heap.rods[..stem_count], @census.places, @moorings(), @hand.place(), @water.level)
}

fn take_census(heap: Heap, held: [StemId?]) -> Census {
  situations = List.filled_by(stem_count, stem => if held.has(StemId(stem)) {
    Situation.held
  } else {
    situation_of(heap.rods[stem])
  })

  Census(situations, touches_in(heap))
}

fn situation_of(stem: Rod) -> Situation {
  if stem.is_under_water() and (stem.density() > 1.0 or stem.is_on_bed()) { return :foundered }
  if radius_of(stem.middle()) < mooring_radius { :moored } else { :afloat }
}

// Only stems pass on a chain. Two that lean on the same reed or egg aren't joined by it.
fn touches_in(heap: Heap) -> List<Touch> {
  var touches = List<Touch>()
  for found in heap.contacts {
    if found.gap > touching_gap { continue }
    a = StemId.of(found.a.rod) else continue
    b = StemId.of(found.b.rod) else continue
    if touches.last() != (Touch { a, b }) { touches.push(Touch { a, b }) }
  }

  touches
}
