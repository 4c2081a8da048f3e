import ./hand { Grip }
import ./space { Point, around }

fn Lake.wait(edit self, seconds: Int, intent: Intent = :rest) {
  for _ in 0..seconds * 60 { @step(intent: intent) }
}

// How far the lowest egg's middle is above the lake.
fn Lake.freeboard(self) -> F64 {
  (@heap.rods[first_egg..].map(egg => egg.middle().z).min() else panic("there are eggs"))
    - @water.level
}

test "a new nest holds together, and keeps its eggs out of the water" {
  set_time_limit(120s)
  var lake = Lake(each(1, 2, 3))
  lake.wait(3)
  expect lake.census.tally().nest >= stem_count - 10
  expect lake.freeboard() > 3.0
}

test "the nest rides up its moorings as the lake rises, and the reeds stay rooted" {
  set_time_limit(120s)
  var lake = Lake(1)
  lake.set_depth(63)
  lake.wait(8)
  expect lake.water.level == 63.0 and lake.freeboard() > 2.0
  expect lake.census.tally().nest >= stem_count - 10
  for reed in lake.heap.rods[stem_count..first_egg] { expect reed.nodes[0].at.z.abs() < 0.5 }
}

fn Lake.pull(edit self, stem: StemId, toward: Point, seconds: Int) {
  @wait(seconds, intent: :pull(Grip { stem, segment: 0, share: 0.5 }, toward))
}

// The highest that any of the nest stands above the lake, within 6 cm of a place.
fn Lake.height_near(self, place: Point) -> F64 {
  var highest = -100.0
  for stem in 0..stem_count {
    for node in @heap.rods[stem].nodes {
      if radius_of(node.at - place) < 6.0 { highest = max(highest, node.at.z - @water.level) }
    }
  }

  highest
}

test "a stem that's pulled free is carried, and is adrift once it's dropped" {
  var lake = Lake(1)
  stem = StemId(each(90, 130, 169))
  away = around(space.bearing_to(lake.heap.rods[stem].nodes[0].at), 80.0, 58.0)
  lake.pull(stem, away, 3)
  expect lake.census.places[stem] == :carried and lake.census.chain_from(stem).is_empty()
  lake.wait(1)
  expect lake.census.places[stem] == :adrift and lake.census.tally().nest > stem_count - 25
}

test "the rim goes under where it's pressed, the far side lifts, and it bobs up again" {
  var lake = Lake(1)
  lake.wait(1)
  (near, far) = (around(-1.5, 22.0), around(-1.5, -22.0))
  far_before = lake.height_near(far)
  expect lake.height_near(near) > 4.0
  lake.wait(3, intent: :press(near))
  expect lake.height_near(near) < 0.0 and lake.height_near(far) > far_before
  lake.wait(3)
  expect lake.height_near(near) > 2.0
}

test "a new nest's rim is dry all round, and reeds stand in two parts of it" {
  var lake = Lake(each(1, 2, 3))
  lake.wait(1)
  parts = lake.rim().parts
  expect parts.all(part => 30 < part.height < 200)
  expect List.filled_by(16, id => id).filter(id => parts[id].access != :reachable) == [2, 6]
}
