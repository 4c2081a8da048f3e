import ./lake { Lake }
import ./space { up }
import ./water { Water }

fn with_eggs_at(heights: [F64]) -> Scene {
  Scene { ..Scene.of(Lake(1)), eggs: heights.map(z => (up(z - 0.5), up(z + 0.5))) }
}

test "each egg is dry, awash or lost, by its height in a lake that's 42 cm deep" {
  expect eggs(with_eggs_at([47.0, 42.2, 50.0])) == "3 dry"
  expect eggs(with_eggs_at([47.0, 41.8, 2.0])) == "1 dry, 1 awash, 1 lost"
  expect eggs(with_eggs_at([30.0, 2.0, 2.0])) == "1 awash, 2 lost"
}

// The wake then lifts the water at the nest by 3.9 cm, and half a second later drops it as far.
const crest_time = 3.8

test "an egg is awash under a wake's crest, and dry in its trough" {
  var scene = with_eggs_at([44.0, 44.0, 47.0])
  scene.water = Water { time: crest_time, wake_time: 0.0 }
  expect eggs(scene) == "1 dry, 2 awash"

  scene = with_eggs_at([40.0, 40.0, 36.0])
  scene.water = Water { time: crest_time + 0.5, wake_time: 0.0 }
  expect eggs(scene) == "2 dry, 1 awash"
}

test "whatever the waves do, an egg is dry just when its middle is above the water there" {
  var scene = Scene.of(Lake(1))
  wake_time: F64? = each(none, some(0.0))
  for tenths in 0..90 {
    scene.water = Water { time: F64(tenths) / 10.0, wake_time }
    place = space.around(F64(tenths), F64(tenths % 30))
    for (lift, word) in [(0.05, "1 dry"), (-0.05, "1 awash")] {
      middle = place + up(scene.water.height_at(place) + lift)
      scene.eggs = [(middle - up(0.5), middle + up(0.5))]
      expect eggs(scene) == word
    }
  }
}

test "she isn't said to be by her eggs when there are none" {
  expect bird(with_eggs_at([47.0, 2.0, 2.0])) == "Shifting round her eggs."
  expect bird(with_eggs_at([2.0, 2.0, 2.0])) == "Sitting on an empty nest."
}

test "a part's height is given in centimeters" {
  expect [65, -20, survey.gap_height].map(mm => height(Part { height: mm })).join("; ")
    == "6.5 cm high; 2.0 cm under; a gap"
}

test "a stem's caption counts the contacts in its chain, which is one less than the stems" {
  var scene = Scene.of(Lake(1))
  for edit each_stem in scene.stems { each_stem.soak = 0.254 }
  expect stem(Scene { ..scene, chain: [9, 4, 0] }, 9)
    == "In the nest, 2 contacts from its heart. It's 25% soaked."
  expect stem(Scene { ..scene, chain: [0] }, 0) == "This stem is the nest's heart. It's 25% soaked."
  expect stem(scene, 169) == "Adrift, with no chain to the nest. It's 25% soaked."
}
