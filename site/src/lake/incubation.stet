// How each egg lies, and what a step does to its life.
part of lake

fn setting_of(id: EggId, rod: Rod, water: Water, bird: Bird, hand: Hand) -> Setting {
  Setting {
    wetness: clutch.wetness_of(rod, water),
    is_astray: clutch.is_astray(rod),
    is_in_bill: bird.has_in_bill(id),
    is_she_sitting: bird.is_sitting(hand),
  }
}

pub fn Lake.setting(self, id: EggId) -> Setting {
  setting_of(id, @heap.rods[first_egg + id], @water, @bird, @hand)
}

fn Lake.has_egg_to_warm(self) -> Bool {
  claim result == (@bird.is_sitting(@hand) and any id: EggId { is_below_33_in_cup(self, id) })

  egg_ids.any(id => @eggs[id].wants_warming(@setting(id)))
}

// It's alive, dry, below 33 °C and not astray.
spec fn is_below_33_in_cup(lake: Lake, id: EggId) -> Bool {
  rod = lake.heap.rods[first_egg + id]
  lake.eggs[id] is :living(embryo)
    and embryo.warmth < 33 * 600
    and clutch.wetness_of(rod, lake.water) == :dry
    and not (radius_of(rod.along(0, 0.5)) >= 8.0)
}

// Moves each egg's life on by a step. Returns a chick for each that hatches.
fn incubate(
  edit eggs: Eggs,
  edit rods: [Rod],
  water: Water,
  bird: Bird,
  hand: Hand,
) -> List<Chick> {
  require rods.size == rod_count

  claim rods.size == rod_count
  claim every id, rod in rods {
    before = (old rods)[id]
    if id >= first_egg
        and eggs[id - first_egg] == :hatched
        and (old eggs)[id - first_egg] != :hatched {
      identical(rod, Rod { ..before, kind: :hatched })
    } else {
      identical(rod, before)
    }
  }

  claim every id: EggId {
    egg.is_next((old eggs)[id], setting_of(id, rods[first_egg + id], water, bird, hand), eggs[id])
  }

  claim if result.is_empty() { identical(rods, old rods) }
  claim eggs.count(life => life != :hatched) + result.size
    == (old eggs).count(life => life != :hatched)
  claim every one in result { one.is_afloat(water) }

  var hatchlings = List<Chick>()
  for id in 0..egg_count {
    if eggs[id] is not :living(_) { continue }
    eggs[id] = eggs[id].after(setting_of(id, rods[first_egg + id], water, bird, hand))
    if eggs[id] != :hatched { continue }
    rods[first_egg + id].kind = :hatched
    hatchlings.push(Chick.out_of(rods[first_egg + id], water))
  }

  hatchlings
}
