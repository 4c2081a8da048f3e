// How something soft and round, such as a bird's breast or a palm, bears down on the stems.
import ./chain { StemId }
import ./rod { Rod }
import ./space { Point, radius_of }

// How hard it pushes on a node for each centimeter that the node is sunk into it.
const firmness = 1500.0

// Its underside curves like a ball of this radius, unless it's given another.
pub const usual_roundness = 9.0
const widest = 15.0

// Lowers it over `place`, from `highest`, until the stems take all of `force` or it's down to
// `lowest`, and loads the nodes that it rests on. It passes the stems that are `held` in a hand or
// a bill. Returns the height of its underside.
pub fn bear_down(
  edit stems: [Rod],
  place: Point,
  force: F64,
  lowest: F64,
  highest: F64 = F64.infinity(),
  held: [StemId?] = [],
  roundness: F64 = usual_roundness,
) -> F64 {
  // Each node is listed with the height that the underside is at when they first meet.
  var under = List<(Int, Int, F64)>()
  for id, stem in stems {
    if held.any(other => other == id) { continue }
    for i, node in stem.nodes {
      aside = radius_of(node.at - place)
      meeting = node.at.z - aside * aside / (2.0 * roundness)
      if aside < widest and lowest < meeting <= highest { under.push((id, i, meeting)) }
    }
  }

  under.sort_by(((_, _, meeting)) => -meeting)
  var height = lowest, total = 0.0
  for count, (_, _, meeting) in under {
    if meeting <= height { break }
    total += meeting
    height = max(lowest, (total - force / firmness) / F64(count + 1))
  }

  for (id, i, meeting) in under {
    stems[id].nodes[i].load.z -= firmness * max(meeting - height, 0.0)
  }

  height
}
