// Her fetching and patching. Lake.next_patch checks each patch against the slow model of the rim.

import ../handling
import ../space { around }

// She patches the lowest reachable part

test "a new nest's rim is dry all round, and reeds stand in two parts of it" {
  var lake = Lake(each(1, 2, 3))
  lake.wait(1)
  parts = lake.rim().parts
  expect parts.all(part => 30 < part.height < 200)
  expect List.filled_by(16, id => id).filter(id => parts[id].access != :reachable) == [2, 6]
}

test "at any depth, she sees each reed where it comes through the surface" {
  var lake = Lake(1)
  lake.water.level = F64(each(30, 42, 80))
  moorings = lake.moorings()
  expect moorings.size == 7
  for id, reed in lake.heap.rods[stem_count..first_egg] {
    above = reed.nodes.find_where(node => node.at.z > lake.water.level) else panic("reeds are tall")
    (low, high) = (reed.nodes[above - 1].at, reed.nodes[above].at)
    crossing = low.mix(high, (lake.water.level - low.z) / (high.z - low.z))
    expect (moorings[id] - crossing).length() < 0.5
  }
}

test "her first four patches go where the rim is really lowest, with or without its top stems" {
  set_time_limit(120s)
  var lake = Lake(4)
  pulled = each(0, 10)
  if pulled > 0 { lake.pull_out_top_stems(pulled) }
  lake.step()
  expect lake.census.tally().adrift >= 4 + pulled
  for _ in 0..4 { _ = lake.next_patch() }
}

test "she patches the lowest part while the lake rises or falls under a wake" {
  set_time_limit(120s)
  var lake = Lake(2)
  lake.wait(4)
  lake.send_wake()
  lake.wait_until("she's home with a stem", now => now.bird.errand is :patching(_))
  lake.set_depth(each(30, 80))
  _ = lake.next_patch()
  expect lake.water.level != F64(lake.water.wanted_depth)
}

test "she patches a breach, wherever it is" {
  set_time_limit(120s)
  var lake = Lake(1)
  breach = each(0, 9, 12)
  for stem in 0..166 {
    is_in_breach =
      lake.heap.rods[stem].nodes.any(node => radius_of(node.at - survey.spot_of(breach)) < 7.0)
    if is_in_breach { lake.sink(stem, around(F64(stem), 70.0)) }
  }

  expect (lake.next_patch().part - breach + 1).floor_mod(16) <= 2
}

test "she moves away from a hand, and doesn't patch near it, though the rim is lowest there" {
  set_time_limit(120s)
  var lake = Lake(1)
  pressed = survey.spot_of(4)
  lake.wait(2, intent: :press(pressed))
  expect lake.bird.body.distance_to(pressed) > 24.0
  expect lake.next_patch(intent: :press(pressed)).part is not 2..=6
  expect lake.rim().parts[4].height < lake.rim().parts[lake.bird.part].height
}

// She brings back whatever is pulled out

test "she brings in the first strays one by one, and each stays in the nest" {
  set_time_limit(120s)
  var lake = Lake(each(1, 2))
  expect lake.census.tally().adrift == 4
  for _ in 0..4 {
    patch = lake.next_patch()
    lake.wait(2)
    expect lake.census.places[patch.stem] == :nest
  }

  expect lake.patch_count == 4 and lake.freeboard() > 2.0
}

test "she dives for sunk stems, even right under the nest of a shallow or a deep lake" {
  set_time_limit(120s)
  var lake = Lake(1)
  lake.set_depth(each(30, 80))
  for stem in 166..170 { lake.sink(stem, around(F64(stem), F64(stem - 166) * 8.0)) }
  lake.wait(1)
  expect lake.census.tally().sunk == 4
  for _ in 0..2 { expect lake.next_patch().stem >= 166 }
}

test "she gets every stem back after twenty are set adrift and five are sunk" {
  set_time_limit(600s)
  var lake = Lake(5)
  lake.pull_out_top_stems(20)
  for stem in 70..75 { lake.sink(stem, around(F64(stem), 20.0 * F64(stem - 70))) }
  lake.step()
  expect lake.census.tally().adrift >= 24 and lake.census.tally().sunk == 5
  lake.wait_until_whole()
  expect lake.freeboard() > 0.0
}

test "she gets every stem back after the hand drags many out and the lake rises" {
  set_time_limit(600s)
  var lake = Lake(6)
  lake.set_depth(70)
  for stem in 70..166 by 6 {
    away = around(space.bearing_to(lake.heap.rods[stem].nodes[0].at), 85.0, lake.water.level + 15.0)
    lake.pull(StemId(stem), away, 2)
  }

  lake.wait(1)
  expect lake.census.tally().nest <= stem_count - 15
  lake.wait_until_whole()
  expect lake.freeboard() > 0.0
}

// After a total wreck, she builds a new nest

test "with every stem sunk, she lays a first one, which is adrift while it's alone" {
  set_time_limit(120s)
  var lake = Lake(1)
  for stem in 0..stem_count { lake.sink(stem, around(F64(stem), 40.0 + F64(stem) * 0.4)) }
  lake.wait(1)
  expect lake.census.tally() == census.Tally { nest: 0, adrift: 0, sunk: stem_count, carried: 0 }
  patch = lake.next_patch()
  lake.step()
  expect lake.census.places[patch.stem] == :adrift and lake.census.tally().nest == 0
}

// Most of the stems float up again, in a ring round the reeds. That joins the nest whenever it
// brushes it, so the count alone could be high with nothing built.
test "left alone after a total wreck, she builds a nest of twenty stems in three minutes" {
  set_time_limit(480s)
  var lake = handling.wreck(each(1, 2, 3, 4))
  lake.step()
  expect lake.census.tally().nest == 0
  for _ in 0..3 * 60 * 60 {
    lake.step()
    expect lake.census.tally().nest != 1
  }

  nest = List.filled_by(stem_count, id => id).filter(id => lake.census.places[id] == :nest)
  expect nest.count(id => radius_of(lake.heap.rods[id].middle()) < 32.0) >= 20
  lake.check_stems()
}
