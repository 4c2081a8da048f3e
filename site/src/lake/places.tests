// Every stem is in the nest, adrift, sunk or carried, and in the nest only through real contacts.
import random

import ../handling
import ../rim_model { expect_real_heights }
import ../space { around }

test "a stem that's pulled free is carried, and is adrift once it's dropped" {
  var lake = Lake(1)
  stem = StemId(each(90, 130, 169))
  away = around(space.bearing_to(lake.heap.rods[stem].nodes[0].at), 80.0, 58.0)
  lake.pull(stem, away, 3)
  expect lake.census.places[stem] == :carried and lake.census.chain_from(stem).is_empty()
  lake.wait(1)
  expect lake.census.places[stem] == :adrift and lake.census.tally().nest > stem_count - 25
}

test "in midwater, a waterlogged stem is sunk, and one that will float up is adrift" {
  var lake = Lake(1)
  for stem in [166, 167] {
    lake.sink(stem, around(F64(stem), 70.0))
    for edit node in lake.heap.rods[stem].nodes { node.at.z = 20.0 }
  }

  lake.heap.rods[167].soak = 0.1
  lake.step()
  expect lake.census.places[166..168] == [:sunk, :adrift]
}

test "the stem in her bill is carried, and the hand can't take it from her" {
  set_time_limit(120s)
  var lake = Lake(1)
  stem = lake.wait_until_she_carries()
  lake.pull(stem, around(0.0, 80.0, 80.0), 1)
  expect lake.hand == :away and lake.census.places[stem] == :carried
  expect (lake.heap.rods[stem].middle() - lake.bird.body.bill).length() < 5.0
}

test "of a hand and a bill that go for a stem at about the same time, just one gets it" {
  set_time_limit(120s)
  var lake = Lake(1), moments = Deque<Lake>()
  stem = lake.wait_until_she_carries(step: (edit now) => {
    moments.push_back(now)
    if moments.size > 2 { _ = moments.pop_front() }
    now.step()
  })

  // The hand comes a step before her bill would close, or in the very same step.
  is_sooner = each(true, false)
  lake = (if is_sooner { moments.pop_front() } else { moments.pop_back() }) else panic("she swam")
  lake.pull(stem, lake.heap.rods[stem].middle(), 1)
  expect (lake.hand.held_stem() == stem) == is_sooner
  expect (lake.bird.carried_stem() == stem) == not is_sooner
  expect lake.census.tally().carried == 1
}

// The rim is checked here too, as these runs are slow to make.
test "however roughly it's treated, a stem is in the nest just when it really touches it" {
  set_time_limit(240s)
  seed = each(1, 2, 3)
  var lake = Lake(seed), rng = random.new(seed)
  for _ in 0..30 {
    handling.handle_roughly(edit lake, edit rng)
    lake.check_stems()
    expect_real_heights(
      lake.rim(),
      lake.heap.rods[..stem_count],
      lake.census.places,
      lake.water.level,
    )
  }
}
