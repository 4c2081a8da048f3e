import ./chain { stem_count }
import ./egg
import ./hand { Grip }
import ./space { Point, around }
import ./weave
import ./words

const left_alone = Orders {
  intent: :rest,
  depth: 42,
  sends_wake: false,
  watched: none,
  shows_contacts: false,
}

fn after_a_minute(steps_in_frame: Int) -> Scene {
  var engine = start(1)
  for _ in 1..60 * 60 / steps_in_frame { _ = engine.advance(left_alone, steps_in_frame) }
  engine.advance(left_alone, steps_in_frame)
}

fn Engine.wait(edit self, seconds: Int, orders: Orders = left_alone) -> ignorable Scene {
  @advance(orders, seconds * 60)
}

// Takes the highest stem by its middle, and draws it straight out to 75 cm.
fn Engine.pull(edit self, seconds: Int) {
  middles: List<Point> = @lake.heap.rods[..stem_count].map(rod => rod.middle())
  stem = List.filled_by(stem_count, id => StemId(id)).max_by(id => middles[id].z)
    else panic("there are stems")
  toward = around(space.bearing_to(middles[stem]), 75.0, @lake.water.level + 10.0)
  intent = Intent.pull(Grip { stem, segment: 3, share: 0.0 }, toward)
  @set_bookmark()
  @wait(seconds, orders: Orders { ..left_alone, intent })
}

fn Engine.press(edit self, seconds: Int, radius: F64 = 30.0) -> ignorable Scene {
  @set_bookmark()
  @wait(seconds, orders: Orders { ..left_alone, intent: :press(around(0.0, radius)) })
}

// Uses Undo, and says whether that changed the lake.
fn Engine.goes_back(edit self) -> Bool {
  before = copy @lake
  @undo()
  @lake != before
}

fn egg_rows(scene: Scene) -> List<Text> { scene.eggs.map(seen => words.egg_row(seen)) }

fn warm_rows(days: [Int]) -> List<Text> { days.map(day => "Day {day} of 28, 36.0 °C") }

fn after_65_seconds() -> Engine {
  var engine = start(1)
  scene = engine.wait(65)
  expect scene.tally.nest == 170 and scene.patch_count == 4
  expect egg_rows(scene) == warm_rows([12, 10, 8])
  engine
}

test "a minute of the lake comes out the same, however many steps a frame has" {
  set_time_limit(240s)
  usual = after_a_minute(1)
  expect usual.eggs[0].life is :living(embryo) and embryo.day() == 12
  expect after_a_minute(4) == usual and after_a_minute(24) == usual
}

test "a new nest has no chicks, and three eggs at 36 degrees on days 8, 6 and 4" {
  scene = Scene.of(start(2).lake)
  expect scene.chicks.is_empty()
  expect scene.eggs.map(seen => seen.life)
    == [8, 6, 4].map(day => egg.Egg.living(egg.Embryo { growth: day * 900, warmth: 36 * 600 }))
}

test "Undo takes back a pull, and the same pull then comes out the same" {
  set_time_limit(240s)
  var engine = after_65_seconds()
  before = copy engine.lake
  engine.pull(2)
  pulled = engine.wait(30)
  expect pulled.patch_count == 5 and egg_rows(pulled) == warm_rows([14, 12, 10])
  expect pulled.stems != Scene.of(before).stems

  engine.undo()
  undone = Scene.of(engine.lake)
  expect engine.lake == before
  expect undone.patch_count == 4 and egg_rows(undone)[0] == "Day 12 of 28, 36.0 °C"

  engine.pull(2)
  expect engine.wait(30) == pulled
}

test "Undo goes back to just before the second of two pulls, and no further" {
  set_time_limit(240s)
  var engine = after_65_seconds()
  engine.pull(2)
  between = engine.wait(30)
  engine.pull(1)
  expect Scene.of(engine.lake).stems != between.stems
  for _ in 0..2 {
    engine.undo()
    expect Scene.of(engine.lake) == between and between.patch_count == 5
  }
}

test "Undo takes back a long press, with the soaking, the chill and a rise of the lake" {
  set_time_limit(240s)
  var engine = after_65_seconds()
  before = Scene.of(engine.lake)
  engine.press(40)
  pressed = engine.wait(5, orders: Orders { ..left_alone, depth: 70 })
  expect pressed.water.level > 55.0 and egg_rows(pressed).all(row => not row.contains("36.0"))
  expect pressed.stems.map(stem => stem.soak) != before.stems.map(stem => stem.soak)

  engine.undo()
  undone = Scene.of(engine.lake)
  expect undone == before and undone.tally.nest == 170
  expect undone.water.level == 42.0 and undone.water.wanted_depth == 42
  expect egg_rows(undone) == warm_rows([12, 10, 8])
  expect engine.wait(2).water.level == 42.0
}

test "a press that has killed the eggs can't be undone, and the next pull can" {
  set_time_limit(480s)
  var engine = after_65_seconds()
  expect egg_rows(engine.press(150)) == ["Dead", "Dead", "Dead"]
  expect not engine.goes_back()

  before = copy engine.lake
  engine.pull(2)
  expect engine.goes_back() and engine.lake == before
  expect egg_rows(engine.wait(1)) == ["Dead", "Dead", "Dead"]
}

test "a pull can't be undone once an egg has hatched since, and the next one can" {
  set_time_limit(480s)
  var engine = start(1)
  engine.wait(290)
  engine.pull(2)
  var at_once = Engine { lake: engine.lake, bookmark: engine.bookmark }
  expect at_once.goes_back()
  expect egg_rows(engine.wait(18))[0] == "Hatched"
  expect not engine.goes_back()

  engine.pull(2)
  expect engine.goes_back() and engine.lake.chicks.size == 1
}

test "a press that begins while a chick is getting out can be undone, and the egg stays hatched" {
  set_time_limit(480s)
  var engine = start(1)
  before = engine.wait(301)
  expect egg_rows(before)[0] == "Hatched" and before.chicks[0].doing is :hatching(_)
  lake_before = copy engine.lake
  expect engine.press(5, radius: 60.0).chicks[0].doing is not :hatching(_)
  expect engine.ended_egg() is none and engine.goes_back() and engine.lake == lake_before

  undone = Scene.of(engine.lake)
  expect undone.chicks.size == 1 and egg_rows(undone)[0] == "Hatched"
}

test "an egg that's lost after the hand takes hold stops an Undo, unless it was dead already" {
  set_time_limit(120s)
  life = each(egg.on_day(8), egg.Egg.dead)
  usual = Lake(1)
  var heap = copy usual.heap
  for edit node in heap.rods[weave.first_egg].nodes { node.at += around(0.0, 60.0, -20.0) }
  var engine = Engine { lake: Lake.of(usual.water, heap, eggs: [life; 3]) }
  expect egg_rows(engine.wait(0))[0] != "Lost"
  expect egg_rows(engine.press(5))[0] == "Lost"
  expect engine.goes_back() == (life == :dead)
}

test "until Undo is used, the lake goes just as one does that's never bookmarked" {
  set_time_limit(120s)
  var engine = start(3), plain = Lake(3)
  pull = Intent.pull(Grip { stem: 160, segment: 2, share: 0.5 }, around(1.0, 70.0, 55.0))
  for intent in [pull, :rest, :press(around(2.0, 25.0)), pull, :rest] {
    if intent is not :rest { engine.set_bookmark() }
    engine.wait(2, orders: Orders { ..left_alone, intent })
    for _ in 0..2 * 60 { plain.step(intent: intent) }
    expect engine.lake == plain
  }
}
