import ./census { Place }
import ./heap { Heap }
import ./rod { Rod }
import ./space { point }
import ./water { Water }

// A close layer of stems in the middle, which doesn't reach as far as the egg.
const floor = List.filled_by(21, i => {
  x = F64(i - 10)
  Rod.through(:stem(0.0, 0.5), [point(x, -20.0, 42.0), point(x, 20.0, 42.0)], 0.5)
})

// Where she brings an egg from 20 cm out, if the floor goes once she's brought it this near.
fn set_down_at(floor_goes_at: F64) -> Point {
  var heap = Heap {
    rods: [Rod.through(:egg, [point(20.0, -0.7, 46.0), point(20.0, 0.7, 46.0)], 2.0)],
  }

  var body = Body(up(42.0), 2.0), rescue = Rescue { egg: 0 }
  var places = List.filled(floor.size, Place.nest)
  while rescue.stage != :setting {
    if radius_of(middle_of(heap.rods[0])) < floor_goes_at { places.fill(:adrift) }
    rescue = rescue.after(
      edit body,
      Clutch { eggs: heap.rods, stems: floor, places, level: 42.0 },
      true,
    ) else panic("she let go of it")
    if not rescue.has_hold() { continue }
    heap.feel(Water {})
    body.draw(edit heap.rods[0])
    heap.settle()
  }

  middle_of(heap.rods[0])
}

test "she takes an egg to the floor, or back to where it lay if the floor goes on the way" {
  expect radius_of(set_down_at(0.0)) < 4.5
  expect (set_down_at(each(18.0, 12.0, 5.0)) - point(20.0, 0.0, 46.0)).length() < 2.0
}
