// The rules on whether a stray egg or a stem comes first, which Lake.step claims.
part of lake

// She doesn't set out for a stem while a chilled egg that she could save lies astray, unless it has
// beaten her since her last patch. `errand` is what she's doing a step after `before`.
spec fn puts_chilled_eggs_before_stems(before: Lake, errand: Errand) -> Bool {
  if before.bird.errand == :brooding and errand is :fetching(_) {
    every id: EggId {
      before.bird.watch.has_beaten_her[id] or not is_savable_below_30(before, id)
    }
  } else {
    true
  }
}

// With no hand about, a stem that's adrift or sunk comes before any egg that's dead or warm.
spec fn puts_stems_before_other_eggs(before: Lake, errand: Errand) -> Bool {
  if before.bird.errand is not :freeing(_) and errand is :freeing(rescue) {
    (before.eggs[rescue.egg] is :living(embryo) and embryo.warmth < 30 * 600)
      or before.hand is not :away
      or every stem: StemId { before.census.places[stem] is not :adrift | :sunk }
  } else {
    true
  }
}

// It's alive and below 30 °C, and she could bring it in.
spec fn is_savable_below_30(lake: Lake, id: EggId) -> Bool {
  lake.eggs[id] is :living(embryo)
    and embryo.warmth < 30 * 600
    and egg_watch.can_be_brought_in(lake.clutch(), lake.hand, id)
}
