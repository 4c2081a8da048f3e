import ./clutch
import ./egg { Embryo }
import ./lake { Lake }
import ./rod { Rod }
import ./space { Point, up }
import ./water { Water }

fn egg_at(middle: Point, water: Water = Water {}, life: Egg = egg.on_day(8)) -> SeenEgg {
  ends = (middle - up(0.5), middle + up(0.5))
  SeenEgg {
    life,
    wetness: clutch.wetness_of(Rod.through(:egg, [ends.0, ends.1], 2.0), water),
    ends,
  }
}

fn with_eggs(take seen: List<SeenEgg>) -> Scene { Scene { ..Scene.of(Lake(1)), eggs: seen } }

fn with_eggs_at(heights: [F64], water: Water = Water {}) -> Scene {
  with_eggs(heights.map(z => egg_at(up(z), water: water)))
}

test "each egg is dry, awash or lost, by its height in a lake that's 42 cm deep" {
  expect eggs(with_eggs_at([47.0, 42.2, 50.0])) == "3 dry"
  expect eggs(with_eggs_at([47.0, 41.8, 2.0])) == "1 dry, 1 awash, 1 lost"
  expect eggs(with_eggs_at([30.0, 2.0, 2.0])) == "1 awash, 2 lost"
}

test "dry and awash count only living eggs, and a lost one isn't also dead" {
  dead = [47.0, 41.0, 2.0].map(z => egg_at(up(z), life: :dead))
  expect eggs(with_eggs(dead)) == "1 lost, 2 dead"
  expect dead.map(seen => egg_row(seen)) == ["Dead", "Dead", "Lost"]

  // The lake may have risen far over the place where an egg hatched.
  hatched = egg_at(up(2.0), life: :hatched)
  expect egg_row(hatched) == "Hatched"
  expect eggs(with_eggs([hatched, dead[0], dead[2], egg_at(up(41.0)), egg_at(up(47.0))]))
    == "1 dry, 1 awash, 1 lost, 1 dead, 1 hatched"
}

test "the reason that Undo is disabled agrees with the egg's row" {
  expect why_no_undo(egg_at(up(47.0), life: :dead)) == "Can't undo: an egg has since died."
  expect why_no_undo(egg_at(up(2.0), life: :dead)) == "Can't undo: an egg has since been lost."
  expect why_no_undo(egg_at(up(2.0), life: :hatched)) == "Can't undo: an egg has since hatched."
}

fn row_of(growth: Int, warmth: Int) -> Text {
  egg_row(egg_at(up(47.0), life: :living(Embryo { growth, warmth })))
}

test row_of {
  8 * 900, 36 * 600        => "Day 8 of 28, 36.0 °C"
  9 * 900 - 1, 30 * 600    => "Day 8 of 28, 30.0 °C"
  9 * 900, 30 * 600 - 1    => "Day 9 of 28, 29.9 °C, chilled"
  28 * 900, 12 * 600 + 300 => "Day 28 of 28, 12.5 °C, chilled"
}

// The wake then lifts the water at the nest by 3.9 cm, and half a second later drops it as far.
const crest_time = 3.8

test "an egg is awash under a wake's crest, and dry in its trough" {
  crest = Water { time: crest_time, wake_time: 0.0 }
  expect eggs(with_eggs_at([44.0, 44.0, 47.0], water: crest)) == "1 dry, 2 awash"

  trough = Water { time: crest_time + 0.5, wake_time: 0.0 }
  expect eggs(with_eggs_at([40.0, 40.0, 36.0], water: trough)) == "2 dry, 1 awash"
}

test "whatever the waves do, an egg is dry just when its middle is above the water there" {
  var scene = Scene.of(Lake(1))
  wake_time: F64? = each(none, some(0.0))
  for tenths in 0..90 {
    scene.water = Water { time: F64(tenths) / 10.0, wake_time }
    place = space.around(F64(tenths), F64(tenths % 30))
    for (lift, word) in [(0.05, "1 dry"), (-0.05, "1 awash")] {
      middle = place + up(scene.water.height_at(place) + lift)
      scene.eggs = [egg_at(middle, water: scene.water)]
      expect eggs(scene) == word
    }
  }
}

test "she isn't said to be by her eggs when there are none" {
  expect bird(with_eggs_at([47.0, 2.0, 2.0])) == "Sitting on her eggs."
  expect bird(Scene { ..with_eggs_at([30.0, 2.0, 2.0]), care: :elsewhere })
    == "Shifting round her eggs."
  expect bird(with_eggs_at([2.0, 2.0, 2.0])) == "Sitting on an empty nest."
}

test "a part's height is given in centimeters" {
  expect [65, -20, survey.gap_height].map(mm => height(Part { height: mm })).join("; ")
    == "6.5 cm high; 2.0 cm under; a gap"
}

test "a stem's caption counts the contacts in its chain, which is one less than the stems" {
  var scene = Scene.of(Lake(1))
  for edit each_stem in scene.stems { each_stem.soak = 0.254 }
  expect stem(Scene { ..scene, chain: [9, 4, 0] }, 9)
    == "In the nest, 2 contacts from its heart. It's 25% soaked."
  expect stem(Scene { ..scene, chain: [0] }, 0) == "This stem is the nest's heart. It's 25% soaked."
  expect stem(scene, 169) == "Adrift, with no chain to the nest. It's 25% soaked."
}
