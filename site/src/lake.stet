// The whole scene: the water, the heap that floats in it, and the count of its stems. This file
// has the lake and its step, and its parts in lake/ have the details of each subject.
import ./bird { Bird, Errand, Patch }
import ./body { Body }
import ./census { Census, Place }
import ./chain { StemId, stem_count }
import ./chick { Chick, Surroundings }
import ./clutch { Clutch, EggId, egg_ids }
import ./egg { Egg, Setting }
import ./egg_watch
import ./hand { Hand, Intent }
import ./heap { Heap, step_seconds }
import ./outlook { Outlook }
import ./rim { PartId, Rim, is_lowest_reachable }
import ./rod { Rod, are_same_rods, gravity }
import ./roll_call {
  are_in_contact, floats_inside_reeds, has_largest_nest, has_true_nest, has_true_places,
  take_census, touch_of,
}
import ./space { Point, radius_of }
import ./survey
import ./tending
import ./water { Water }
import ./weave { egg_count, first_egg }

part lake/loads, lake/places, lake/patching, lake/stray_eggs, lake/incubation, lake/chicks

const rod_count = first_egg + egg_count

const settling_steps = 50

pub type Eggs = [Egg; egg_count]

const fresh_eggs: Eggs = [egg.on_day(8), egg.on_day(6), egg.on_day(4)]

pub type Lake {
  pub readonly water: Water,
  pub readonly heap: Heap,
  pub readonly census: Census,
  pub readonly bird: Bird,
  pub readonly eggs: Eggs,
  pub readonly chicks: List<Chick> = [],
  pub readonly hand: Hand = :away,
  pub readonly patch_count: Int = 0,
}
  // No stem is ever made or lost.
  claim @heap.rods.size == rod_count
  claim every id, rod in @heap.rods { (rod.kind is :stem(_, _)) == (id < stem_count) }
  // The hand and the bill never hold the same stem.
  claim if @hand.held_stem() is some(stem) { @bird.carried_stem() != stem }
  // The contacts are those of the rods as they now lie, and the census is taken from them.
  claim @heap.has_fresh_contacts(as_rod(@bird.carried_stem()))
  claim identical(@census, take_census(@heap, @hand.held_stem(), @bird.carried_stem()))
  claim has_true_places(@census, @heap, @hand.held_stem(), @bird.carried_stem())
  claim has_true_nest(@census, @heap, @hand.held_stem(), @bird.carried_stem())
  claim has_largest_nest(@census, @heap, @hand.held_stem(), @bird.carried_stem())
  // The stem in her bill never counts toward the nest, or the rim that she's about to patch.
  claim if @bird.carried_stem() is some(stem) { @census.places[stem] == :carried }
  // Eggs and chicks add up to three.
  claim @eggs.count(life => life != :hatched) + @chicks.size == 3
  // An egg that has hatched touches nothing, since no real contact names such a rod.
  claim every id: EggId {
    if @eggs[id] == :hatched { @heap.rods[first_egg + id].kind is :hatched }
  }

// No rod has been added, dropped, cut or swapped, and only an egg that has hatched has a new kind.
spec fn are_same_unless_hatched(now: [Rod], before: [Rod], eggs: Eggs) -> Bool {
  now.size == before.size and every id, rod in now {
    identical(rod, Rod { ..before[id], kind: rod.kind, nodes: rod.nodes, soak: rod.soak })
      and rod.nodes.size == before[id].nodes.size
      and (identical(rod.kind, before[id].kind)
        or (first_egg <= id < rod_count and eggs[id - first_egg] == :hatched))
  }
}

spec fn as_rod(stem: StemId?) -> Int? {
  if stem is some(id) { id } else { none }
}

pub fn Lake.new(seed: Int, eggs: Eggs = fresh_eggs) -> Lake {
  require not eggs.has(:hatched)

  claim terminates
  claim result.eggs == eggs and result.chicks.is_empty()

  water = Water {}
  var heap = Heap { rods: weave.nest(seed, water.level) }
  for _ in 0..settling_steps {
    heap.feel(water)
    heap.settle()

    // Stopping everything dead keeps the stems from springing out as they're eased apart.
    for edit rod in heap.rods {
      for edit node in rod.nodes { node.velocity = space.origin }
    }
  }

  Lake.of(water, heap, eggs: eggs)
}

// A lake whose rods lie as they're given.
pub fn Lake.of(water: Water, take heap: Heap, eggs: Eggs = fresh_eggs) -> Lake {
  require heap.rods.size == rod_count
  require every id, rod in heap.rods { (rod.kind is :stem(_, _)) == (id < stem_count) }
  require not eggs.has(:hatched)

  heap.find_contacts(none)
  Lake { water, heap, census: take_census(heap, none, none), bird: Bird(water.level), eggs }
}

// Moves everything on by one step. Returns the patch if the bird lays a stem.
pub fn Lake.step(edit self, intent: Intent = :rest) -> ignorable Patch? {
  claim terminates
  claim are_same_unless_hatched(@heap.rods, old @heap.rods, @eggs)

  // Each egg gets just one step of the rules, by how it lies when the step is over.
  claim every id: EggId {
    if @setting(id) returns setting { egg.is_next((old @eggs)[id], setting, @eggs[id]) }
  }

  // No chick ever sinks.
  claim every one in @chicks { one.is_afloat(@water) }

  // She judges the rim as it stands when the step begins, just as the ring would show it.
  claim if result is some(patch) { is_lowest_reachable((old self).rim(), patch.part) }
  claim if result is some(patch) { (old self).part_to_patch() == patch.part }

  claim if result is some(patch) { bird.is_over((old @heap.rods)[patch.stem], patch.part) }

  // A stem leaves her bill only as a patch, and each patch is counted.
  claim if old @bird.carried_stem() is some(stem) {
    if result is some(patch) {
      patch.stem == stem and @bird.carried_stem() is none
    } else {
      @bird.carried_stem() == stem
    }
  } else {
    result is none
  }

  claim @patch_count == old @patch_count + Int(result is not none)

  // She never takes the stem in the hand, or one of the nest whose middle is within 40 cm.
  claim if old @bird.carried_stem() is none and @bird.carried_stem() is some(stem) {
    old @hand.held_stem() != stem
      and ((old @census.places)[stem] != :nest or radius_of((old @heap.rods)[stem].middle()) > 40.0)
  }

  // She goes to an egg only with her bill empty, and only if it's astray and can be saved.
  claim if old @bird.errand is not :freeing(_) and @bird.errand is :freeing(rescue) {
    egg = (old @heap.rods)[first_egg + rescue.egg].along(0, 0.5)
    old @bird.carried_stem() is none
      and radius_of(egg) >= 8.0
      and not (radius_of(egg) > 32.0 or egg.z < old @water.level - 4.0)
  }

  // A chilled stray comes before stems, and stems come before any other stray.
  claim puts_chilled_eggs_before_stems(old self, @bird.errand)
  claim puts_stems_before_other_eggs(old self, @bird.errand)

  // She doesn't get up for a stem from a living, dry, covered egg that's below 33 °C, until she has
  // sat for 20 seconds.
  claim if old @bird.is_sitting(old @hand) and @bird.errand is :fetching(_) {
    old @bird.steps_sat >= 20 * 60 or every id: EggId { not is_below_33_in_cup(old self, id) }
  }

  // The hand holds the stem that it's asked to, unless that's in her bill.
  claim if intent is :pull(grip, _) and @bird.carried_stem() != grip.stem {
    @hand.held_stem() == grip.stem
  } else {
    @hand.held_stem() is none
  }

  // She decides first, from the lake as it stands. Her outlook borrows the whole lake, so a copy of
  // her does the deciding.
  body_before = @bird.body
  var grebe = @bird
  patch = grebe.advance(@outlook())
  @bird = grebe
  carried = @bird.carried_stem()

  // Nothing below changes her errand. These are proved here, where the search for a proof doesn't
  // have all the physics to go through.
  prove puts_chilled_eggs_before_stems(old self, @bird.errand)
  prove puts_stems_before_other_eggs(old self, @bird.errand)

  // The water, the hand and the bird load the rods, which then move.
  @water.advance(step_seconds)
  @heap.feel(@water)
  @hand = feel_hand(edit @heap.rods, @hand, intent, carried, @water)
  feel_bird(edit @heap.rods, edit @bird, @hand, @water)
  tending.tend_eggs(edit @heap, @census.places, @water, @bird, @hand)
  @heap.settle(absent: carried)

  // So far no rod has changed its kind, which leaves only hatching to account for.
  prove are_same_rods(@heap.rods, old @heap.rods)

  // The eggs, the census and the chicks follow from how things now lie.
  hatchlings = incubate(edit @eggs, edit @heap.rods, @water, @bird, @hand)
  if not hatchlings.is_empty() { @heap.find_contacts(carried) }
  @census = take_census(@heap, @hand.held_stem(), carried)
  nest = Clutch.of(@heap.rods, @census.places, @water.level)
  move_chicks(edit @chicks, @bird, body_before, nest, @water)
  @chicks += hatchlings

  if patch is not none { @patch_count += 1 }
  patch
}

fn Lake.outlook(self) -> Outlook {
  Outlook {
    clutch: @clutch(),
    lives: @eggs,
    has_egg_to_warm: @has_egg_to_warm(),
    is_egg_hatching: egg_ids.any(id => @eggs[id].is_pipping(@setting(id)))
      or @chicks.any(one => one.doing is :hatching(_)),
    rim: @rim(),
    reeds: @moorings(),
    hand: @hand,
  }
}

pub fn Lake.clutch(self) -> Clutch { Clutch.of(@heap.rods, @census.places, @water.level) }

pub fn Lake.set_depth(edit self, depth: water.Depth) { @water.wanted_depth = depth }

pub fn Lake.send_wake(edit self) { @water.send_wake() }
