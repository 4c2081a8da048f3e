import ../camera { Camera }

const gray = color.rgb(200, 200, 200)

fn empty_model() -> Model {
  Model { lens: Camera {}.lens(800.0, 600.0, 42.0), water: Water {} }
}

test "a stick that goes through the surface is cut there, and is murkier below" {
  var model = empty_model()
  model.stick(point(0.0, 0.0, 30.0), point(0.0, 0.0, 60.0), 0.0, gray)
  expect model.above.map(mark => mark.order) == [51.0] and model.above[0].color == gray
  expect model.below.map(mark => mark.order) == [36.0] and model.below[0].color.r < 150.0
}

test "a triangle is cut into its tip and the rest" {
  corners = [point(0.0, 0.0, 0.0), point(4.0, 0.0, 0.0), point(0.0, 0.0, 4.0)]
  expect beyond(corners, 3.0, true) == [point(0.0, 0.0, 3.0), point(1.0, 0.0, 3.0), corners[2]]
  expect beyond(corners, 3.0, false).size == 4 and beyond(corners, 5.0, true).is_empty()
}

test "whatever the waves do, each kind of mark is painted on its own side of the surface" {
  lift = each(1.0, -1.0)
  for tenths in 0..90 {
    var model = Model { ..empty_model(), water: Water { time: F64(tenths) / 10.0, wake_time: 0.0 } }
    place = space.around(F64(tenths), F64(tenths % 30))
    middle = place + space.up(model.water.height_at(place) + lift)
    (beside, behind) = (middle + point(0.1, 0.0, 0.0), middle + point(0.0, 0.1, 0.0))
    model.stick(middle, beside, 0.5, gray)
    model.facet([middle, beside, behind], gray)
    model.dot(middle, 0.3, gray)
    model.label(middle, "40", 2.7, gray)
    model.oval(middle, beside, 2.0, gray)
    expect (model.above.size, model.below.size) == if lift > 0.0 { (5, 0) } else { (0, 5) }
  }
}
