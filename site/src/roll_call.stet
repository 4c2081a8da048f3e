// Takes the census from the heap as it lies.
import ./census { Census, Situation, has_first_heart, is_largest }
import ./chain { StemId, Touch, are_touching, stem_count }
import ./contact { Contact, touching_gap }
import ./heap { Heap }
import ./rod { Rod }
import ./space { radius_of }
import ./weave { mooring_radius }

// The two have a contact in which their surfaces are within a millimeter.
pub spec fn are_in_contact(heap: Heap, one: Int, other: Int) -> Bool {
  any found in heap.contacts {
    found.gap <= 0.1
      and ((found.a.rod == one and found.b.rod == other)
        or (found.a.rod == other and found.b.rod == one))
  }
}

spec fn has_foundered(stem: Rod) -> Bool {
  stem.is_under_water() and (stem.density() > 1.0 or stem.is_on_bed())
}

pub spec fn floats_inside_reeds(stem: Rod) -> Bool {
  not has_foundered(stem) and radius_of(stem.middle()) < 32.0
}

// A stem that isn't in the nest is carried if it's held, and otherwise sunk if it has foundered.
pub spec fn has_true_places(
  census: Census,
  heap: Heap,
  in_hand: StemId?,
  in_bill: StemId?,
) -> Bool {
  heap.rods.size >= stem_count and every stem: StemId {
    place = census.places[stem]
    is_held = in_hand == stem or in_bill == stem
    is_sunk = not is_held and has_foundered(heap.rods[stem])
    place == :nest or ((place == :carried) == is_held and (place == :sunk) == is_sunk)
  }
}

// The nest is joined by just the heap's contacts, to a heart that floats free inside the reeds.
// There's a nest as long as any stem that does so touches another.
pub spec fn has_true_nest(census: Census, heap: Heap, in_hand: StemId?, in_bill: StemId?) -> Bool {
  heap.rods.size >= stem_count
    and if census.nest is some(group) {
      in_hand != group.heart
        and in_bill != group.heart
        and floats_inside_reeds(heap.rods[group.heart])
        and are_contacts(group.touches, heap)
    } else {
      every stem: StemId {
        in_hand == stem
          or in_bill == stem
          or not floats_inside_reeds(heap.rods[stem])
          or every other: StemId { other == stem or not are_in_contact(heap, stem, other) }
      }
    }
}

// No group of two or more has more stems that float free inside the reeds, and the heart is its
// first.
pub spec fn has_largest_nest(
  census: Census,
  heap: Heap,
  in_hand: StemId?,
  in_bill: StemId?,
) -> Bool {
  situations = true_situations(heap, in_hand, in_bill)
  if census.nest is some(group) {
    is_largest(group, situations) and has_first_heart(group, situations)
  } else {
    true
  }
}

spec fn true_situations(heap: Heap, in_hand: StemId?, in_bill: StemId?) -> [Situation] {
  range_list(0, stem_count).map(id => true_situation(heap, id, in_hand == id or in_bill == id))
}

spec fn true_situation(heap: Heap, id: Int, is_held: Bool) -> Situation {
  stem = heap.rods.get(id) else return :foundered
  if is_held { return :held }
  if has_foundered(stem) { return :foundered }
  if floats_inside_reeds(stem) { :moored } else { :afloat }
}

spec fn are_contacts(touches: [Touch], heap: Heap) -> Bool {
  every one: StemId {
    every other: StemId {
      are_touching(touches, one, other) == are_in_contact(heap, one, other)
    }
  }
}

pub fn take_census(heap: Heap, in_hand: StemId?, in_bill: StemId?) -> Census {
  require heap.rods.size >= stem_count

  claim has_true_places(result, heap, in_hand, in_bill)
  claim has_true_nest(result, heap, in_hand, in_bill)
  claim has_largest_nest(result, heap, in_hand, in_bill)
  claim if in_bill is some(stem)
      and heap.contacts.all(found => found.a.rod != stem and found.b.rod != stem) {
    result.places[stem] == :carried
  }

  situations = List.filled_by(stem_count, stem => if in_hand == stem or in_bill == stem {
    Situation.held
  } else {
    situation_of(heap.rods[stem])
  })

  prove situations == true_situations(heap, in_hand, in_bill)
  Census(situations, touches_in(heap))
}

fn situation_of(stem: Rod) -> Situation {
  if stem.is_under_water() and (stem.density() > 1.0 or stem.is_on_bed()) { return :foundered }
  if radius_of(stem.middle()) < mooring_radius { :moored } else { :afloat }
}

// Only stems pass on a chain. Two that lean on the same reed or egg aren't joined by it.
pub fn touch_of(found: Contact) -> Touch? {
  if not (found.gap <= touching_gap) { return none }
  Touch { a: try StemId.of(found.a.rod), b: try StemId.of(found.b.rod) }
}

fn touches_in(heap: Heap) -> List<Touch> {
  claim are_contacts(result, heap)

  heap.contacts.filter_map(found => touch_of(found))
}
