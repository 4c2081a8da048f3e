// The rim as she sees it, and the part that she'd patch.
part of lake

// Where each standing reed comes through the surface.
pub fn Lake.moorings(self) -> List<Point> {
  @heap.rods[stem_count..first_egg].map(reed => {
    nodes_up = (@water.level / reed.span).clamp(0.0, F64(reed.nodes.size) - 1.001)
    reed.along(nodes_up.floor().to_int_clamped(0, reed.nodes.size), nodes_up.floor_mod(1.0))
  })
}

pub fn Lake.rim(self) -> Rim {
  claim every part: PartId {
    survey.is_nest_height(
      result.parts[part].height,
      part,
      @heap.rods[..stem_count],
      @census.places,
      @water.level,
    ) and survey.is_true_access(result.parts[part].access, part, @moorings(), @hand.place())
  }

  survey.measure(@heap.rods[..stem_count], @census.places, @moorings(), @hand.place(), @water.level)
}

// The part that the ring shows in red. Several are often equally low, and this says which she
// takes.
pub spec fn Lake.part_to_patch(self) -> PartId? { @rim().lowest_reachable(@bird.part) }
