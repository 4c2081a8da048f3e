// Where rods press on each other. A contact can push and can grip by friction, but never pulls, so
// nothing else holds the nest together.
import ./rod { Rod }
import ./space { Point, origin }

// Wet reeds are rough. A contact slips once the sideways force is this many times the pressure.
const friction = 0.8

// Surfaces that are no further apart than this, a millimeter, are touching.
pub const touching_gap = 0.1

// Rods that overlap, as one that has just been laid may, are eased apart by this much in a step.
const most_parting = 0.2

// A point on a rod, `share` of the way along one of its segments.
pub data Spot { rod: Int, segment: Int, share: F64 }

// Two segments that touch, or may do before this step is over.
pub data Contact {
  a: Spot,
  b: Spot,
  // This points from b to a.
  normal: Point,
  // The space between their surfaces when the step began.
  gap: F64,
  // How far apart the two spots are kept.
  reach: F64,
  // Where a was, from b, when they last slipped. Friction tries to keep it there.
  anchor: Point,
  // How far a was from its anchor when the step ended.
  strain: Point = origin,
}

// The gap of a contact is the real space between two different rods, at the spots that it names.
// Neither is an egg that has hatched.
pub spec fn is_real(contact: Contact, rods: [Rod]) -> Bool {
  (a, b) = (contact.a, contact.b)
  0 <= a.rod < b.rod < rods.size
    and rods[a.rod].kind is not :hatched
    and rods[b.rod].kind is not :hatched
    and 0 <= a.segment < rods[a.rod].nodes.size - 1
    and 0 <= b.segment < rods[b.rod].nodes.size - 1
    and not (a.share < 0.0 or a.share > 1.0 or b.share < 0.0 or b.share > 1.0)
    and identical(
      contact.gap,
      (rods[a.rod].along(a.segment, a.share) - rods[b.rod].along(b.segment, b.share)).length()
        - rods[a.rod].radius
        - rods[b.rod].radius,
    )
}

data Bounds { low: Point, high: Point }

fn Bounds.meets(self, other: Bounds) -> Bool {
  apart = (@low - other.high).max(other.low - @high)
  max(apart.x, max(apart.y, apart.z)) < 0.0
}

// The boxes that a rod's segments will stay in for this step, and one round them all.
data Outline { whole: Bounds, segments: List<Bounds>, margin: F64 }

fn outline_of(rod: Rod, seconds: F64) -> Outline {
  var fastest = 0.0
  for node in rod.nodes { fastest = max(fastest, node.velocity.length_squared()) }
  margin = 0.15 + fastest.sqrt() * seconds
  segments = List.filled_by(rod.nodes.size - 1, i => {
    (start, end) = (rod.nodes[i].at, rod.nodes[i + 1].at)
    Bounds {
      low: start.min(end) - (rod.radius + margin),
      high: start.max(end) + rod.radius + margin,
    }
  })

  var whole = segments[0]
  for box in segments {
    whole = Bounds { low: whole.low.min(box.low), high: whole.high.max(box.high) }
  }

  Outline { whole, segments, margin }
}

// Finds the contacts for a step, in the order of their keys. The `absent` rod meets nothing.
pub fn find(rods: [Rod], seconds: F64, absent: Int? = none) -> List<Contact> {
  claim every found in result {
    is_real(found, rods) and absent != found.a.rod and absent != found.b.rod
  }

  outlines = rods.map(rod => outline_of(rod, seconds))
  var contacts = List<Contact>()
  for a, first in outlines {
    for b in a + 1..outlines.size {
      second = outlines[b]
      if not first.whole.meets(second.whole) or absent == a or absent == b { continue }
      for i, box in first.segments {
        if not box.meets(second.whole) { continue }
        for j, other in second.segments {
          if not box.meets(other) { continue }
          if between(rods, (a, i), (b, j), first.margin + second.margin) is some(contact) {
            contacts.push(contact)
          }
        }
      }
    }
  }

  contacts
}

// The contact between two segments, if their surfaces are within `margin` of each other.
fn between(rods: [Rod], a: (Int, Int), b: (Int, Int), margin: F64) -> Contact? {
  (first, second) = (rods[a.0], rods[b.0])
  if first.kind is :hatched or second.kind is :hatched { return none }
  (a_share, b_share) = space.closest_shares(
    first.nodes[a.1].at,
    first.nodes[a.1 + 1].at,
    second.nodes[b.1].at,
    second.nodes[b.1 + 1].at,
  )

  offset = first.along(a.1, a_share) - second.along(b.1, b_share)
  distance = offset.length()
  gap = distance - first.radius - second.radius
  if gap > margin { return none }
  Contact {
    a: Spot { rod: a.0, segment: a.1, share: a_share },
    b: Spot { rod: b.0, segment: b.1, share: b_share },
    normal: if distance > 1e-6 { offset / distance } else { space.up(1.0) },
    gap,
    reach: distance + min(-gap, most_parting),
    anchor: offset,
  }
}

fn Contact.key(self) -> (Int, Int, Int, Int) { (@a.rod, @b.rod, @a.segment, @b.segment) }

fn Contact.offset(self, rods: [Rod]) -> Point {
  rods[@a.rod].along(@a.segment, @a.share) - rods[@b.rod].along(@b.segment, @b.share)
}

// A contact that lasts from one step to the next keeps its strain. Without that the heap would
// creep, and slowly spread flat.
pub fn keep_grip(edit contacts: [Contact], earlier: [Contact]) {
  claim contacts.size == old contacts.size
  claim every i, contact in contacts {
    identical(contact, Contact { ..(old contacts)[i], anchor: contact.anchor })
  }

  var next = 0
  for edit contact in contacts {
    while next < earlier.size and earlier[next].key() < contact.key() { next += 1 }
    if next < earlier.size and earlier[next].key() == contact.key() {
      contact.anchor -= earlier[next].strain
    }
  }
}

pub fn Contact.note_strain(edit self, rods: [Rod]) { @strain = @offset(rods) - @anchor }

// Pushes the two rods apart if they overlap, and takes back as much sliding as friction can.
pub fn Contact.resolve(edit self, edit rods: [Rod]) {
  offset = @offset(rods)
  overlap = @reach - offset.dot(@normal)
  if overlap <= 0.0 {
    @anchor = offset
    return
  }

  moved = offset - @anchor
  slide = moved - @normal * moved.dot(@normal)
  held = space.limited(slide, friction * overlap)
  @anchor = offset - held

  push = (@normal * overlap - held) / (give_at(rods[@a.rod], @a) + give_at(rods[@b.rod], @b))
  shove(edit rods[@a.rod], @a, push)
  shove(edit rods[@b.rod], @b, -push)
}

fn give_at(rod: Rod, spot: Spot) -> F64 {
  rod.give() * (spot.share * spot.share + (1.0 - spot.share) * (1.0 - spot.share))
}

fn shove(edit rod: Rod, spot: Spot, push: Point) {
  give = rod.give()
  rod.nodes[spot.segment].at += push * (give * (1.0 - spot.share))
  rod.nodes[spot.segment + 1].at += push * (give * spot.share)
}
