import ./census { Place }
import ./hand { Grip }
import ./rim { Part }
import ./space { around, origin }

// Every stem is in the nest's middle, apart from those that are listed with a place and a distance.
fn choice_among(strays: [(Place, F64)], hand: Hand = :away) -> StemId? {
  places = List.filled_by(stem_count, id => strays.get(id)?.0 else :nest)
  stems = List.filled_by(stem_count, id => {
    middle = around(0.0, strays.get(id)?.1 else 0.0, 42.0)
    Rod.through(:stem(0.0, 0.5), weave.arc(middle, 0.0, 6.0, 0.0), 0.5)
  })

  level_rim = Rim { parts: [Part { height: 50 }; rim.part_count] }
  outlook = Outlook {
    clutch: Clutch { eggs: [], stems, places, level: 42.0 },
    lives: [Egg.dead; 3],
    rim: level_rim,
    reeds: [],
    hand,
  }

  outlook.nearest_stem_to_fetch(origin)
}

test "she fetches the nearest stray, and would sooner swim far than dive" {
  expect choice_among([(:adrift, 70.0), (:sunk, 10.0), (:adrift, 50.0)]) == 2
  expect choice_among([(:sunk, 60.0), (:sunk, 10.0)]) == 1
}

test "she takes in a stem that trails outside the moorings, and leaves the rest of the nest alone" {
  expect choice_among([(:nest, 38.0), (:nest, 45.0)]) == 1
  expect choice_among([(:nest, 38.0)]) is none
}

test "she leaves a stray that's in the hand, or near it" {
  holding_its_end = Hand.pulling(Grip { stem: 0, segment: 0, share: 0.0 }, around(1.0, 90.0, 42.0))
  expect choice_among([(:nest, 50.0)], hand: holding_its_end) is none
  pressing = Hand.pressing(around(0.0, 45.0, 40.0), 1.0)
  expect choice_among([(:adrift, 50.0), (:adrift, 70.0)], hand: pressing) == 1
}
