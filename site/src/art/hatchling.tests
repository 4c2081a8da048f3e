import ../camera { Camera }
import ../egg { Egg, Embryo }
import ../scene { SeenEgg }
import ../water { Water }
import ./model { Mark }

fn empty_model() -> Model {
  Model { lens: Camera {}.lens(800.0, 600.0, 42.0), water: Water {} }
}

fn marks_of(life: Egg, is_pipping: Bool = false) -> List<Mark> {
  var model = empty_model()
  ends = (up(47.0), around(0.0, 1.5, 47.0))
  nest.add_egg(edit model, SeenEgg { life, wetness: :dry, is_pipping, ends })
  model.sort()
  model.above
}

test "a living egg is plain, a dead one is dull and stained, and a hatched one isn't painted" {
  expect marks_of(egg.on_day(27)).map(mark => mark.color) == [shell]
  dead = marks_of(:dead)
  expect dead.size > 3 and dead[0].color.g < 180.0
  expect dead[1..].all(mark => mark.color.g < dead[0].color.g)
  expect marks_of(:hatched).is_empty()
}

test "a crack grows over an egg's last seconds, and is painted over her back" {
  (early, late) = (Embryo { growth: 28 * 900 - 150 }, Embryo { growth: 28 * 900 - 1 })
  cracked = marks_of(:living(late), is_pipping: true)
  expect 1 < marks_of(:living(early), is_pipping: true).size < cracked.size
  expect cracked.all(mark => mark.order > 47.0 + 18.0)
}

test "a chick is small, and its head is striped black and white" {
  var model = empty_model()
  add(edit model, 0, Chick { at: up(50.0), heading: 0.0, doing: :waiting })
  expect model.above.all(mark => mark.order < 50.0 + 11.0) and model.raised == 0.0
  head = model.above.filter(mark => mark.order > 50.0 + 6.0)
  expect head.count(mark => mark.color.g < 40.0) > 8
    and head.count(mark => mark.color.g > 200.0) > 8
}
