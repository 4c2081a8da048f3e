// All the rods in the lake, and the step that moves them together.
import ./contact { Contact }
import ./rod { Rod, are_same_rods }
import ./water { Water }

pub const steps_in_second = 60
pub const step_seconds = 1.0 / F64(steps_in_second)

// Many short moves with one correction each give stiffer stems than one move with many would.
const substep_count = 8

pub data Heap { rods: List<Rod>, contacts: List<Contact> = [] }

// The contacts are all those that `find` gives for the rods as they now lie, and each is real.
pub spec fn Heap.has_fresh_contacts(self, absent: Int?) -> Bool {
  found = contact.find(@rods, step_seconds, absent: absent)
  @contacts.size == found.size
    and (every i, kept in @contacts {
      identical(kept, Contact { ..found[i], anchor: kept.anchor })
    })
    and every kept in @contacts {
      contact.is_real(kept, @rods) and absent != kept.a.rod and absent != kept.b.rod
    }
}

// Begins a step. Between this and `settle`, the bird and the hand add their loads to the nodes.
pub fn Heap.feel(edit self, water: Water) {
  claim are_same_rods(@rods, old @rods)

  for edit rod in @rods { rod.feel(water, step_seconds) }
}

// Ends a step. Afterward, `contacts` describes the rods as they now lie, apart from the `absent`
// one.
pub fn Heap.settle(edit self, absent: Int? = none) {
  claim are_same_rods(@rods, old @rods)
  claim @has_fresh_contacts(absent)

  seconds = step_seconds / F64(substep_count)
  for _ in 0..substep_count {
    for edit rod in @rods {
      rod.coast(seconds)
      rod.keep_shape()
    }

    for edit contact in @contacts { contact.resolve(edit @rods) }
    for edit rod in @rods { rod.come_to_rest(seconds) }
  }

  @find_contacts(absent)
}

pub fn Heap.find_contacts(edit self, absent: Int?) {
  claim identical(@rods, old @rods) and @has_fresh_contacts(absent)

  for edit contact in @contacts { contact.note_strain(@rods) }
  var found = contact.find(@rods, step_seconds, absent: absent)
  contact.keep_grip(edit found, @contacts)
  @contacts = found
}
