import ./rim_model { part_at }

fn level_rim() -> Rim { Rim { parts: [Part { height: 50 }; part_count] } }

test "she chooses the lowest part, even one that's under water" {
  var rim = level_rim()
  rim.parts[3].height = 10
  rim.parts[15].height = -40
  expect rim.lowest_reachable(3) == 15
}

test "she passes over lower parts that she can't reach" {
  var rim = level_rim()
  rim.parts[2] = Part { height: 0, access: :behind_reed }
  rim.parts[5] = Part { height: 5, access: :near_hand }
  rim.parts[9].height = 45
  expect rim.lowest_reachable(5) == 9
}

test "on a level rim she keeps to the part that she's facing" {
  expect level_rim().lowest_reachable(11) == 11
}

test "with nothing in reach she chooses nothing" {
  rim = Rim { parts: [Part { height: 0, access: :near_hand }; part_count] }
  expect rim.lowest_reachable(0) is none
}

test "a bearing falls in the nearest part, however many turns it has made" {
  expect part_at(0.19) == 0 and part_at(0.2) == 1 and part_at(-0.2) == 15
  for part in 0..part_count { expect part_at(bearing_of(part) - 3.0 * tau) == part }
}

test "the high side is across from a low part" {
  var rim = level_rim()
  rim.parts[12].height = 0
  expect part_at(rim.high_side()) == 4
}
