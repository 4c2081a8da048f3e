// Runs that are too long for the gate. The page picks its nest at random, so after a change to the
// physics or the weave, run `stet test --optimized slow/many_nests.tests`. It takes some minutes.
import ../site/src/chain { stem_count }
import ../site/src/lake { Lake, first_egg }
import ../site/src/water { Depth }

fn has_dry_eggs(lake: Lake) -> Bool {
  lake.heap.rods[first_egg..].all(egg => egg.middle().z > lake.water.level)
}

fn leave_alone(edit lake: Lake, minutes: Int) {
  for _ in 0..minutes * 60 * 60 {
    lake.step()
    expect has_dry_eggs(lake) and lake.census.tally().nest >= stem_count - 10
  }
}

test "forty untouched nests keep their eggs dry for two minutes" {
  set_time_limit(60m)
  var lake = Lake(each(0..40))
  leave_alone(edit lake, 2)
}

test "an untouched nest keeps its eggs dry for half an hour, by when it's sodden" {
  set_time_limit(60m)
  var lake = Lake(each(7, 9, 22))
  leave_alone(edit lake, 30)
}

test "the eggs stay dry as the lake goes up and down through its whole range" {
  set_time_limit(60m)
  var lake = Lake(each(0..8))
  depths: List<Depth> = [80, 30, 80, 42]
  for depth in depths {
    lake.set_depth(depth)
    leave_alone(edit lake, 1)
  }
}
