// Runs that are too long for the gate. The page picks its nest at random, so after a change to the
// physics or the weave, run `stet build slow/many_nests.stet && tmp/many_nests`. It takes minutes.
import parallel

import ../site/src/chain { stem_count }
import ../site/src/clutch { end_of }
import ../site/src/egg { Egg }
import ../site/src/lake { Lake }
import ../site/src/water { Depth, usual_depth }
import ../site/src/weave { first_egg }

// A nest is left alone for this many minutes at each depth in turn.
data Trial { seed: Int, minutes: Int, depths: List<Depth> = [usual_depth] }

// What went wrong first, if anything did.
fn Trial.fault(self) -> Text? {
  // Dead eggs never hatch, and she sits on them and turns them as she does any others.
  var lake = if @minutes * @depths.size < 5 {
    Lake(@seed)
  } else {
    Lake(@seed, eggs: [Egg.dead; 3])
  }

  for depth in @depths {
    lake.set_depth(depth)
    for _ in 0..@minutes * 60 * 60 {
      lake.step()
      if lake.eggs.has(:hatched) {
        return "nest {@seed} has hatched an egg that was to be checked"
      }

      are_dry = lake.heap.rods[first_egg..].all(egg => end_of(egg).z > lake.water.level)
      if are_dry and lake.census.tally().nest >= stem_count - 10 { continue }
      what = if are_dry { "came apart" } else { "wet an egg" }
      return "nest {@seed} {what} after {lake.water.time.to_fixed(0)} s"
    }
  }

  none
}

fn main() -> u8 {
  // Half an hour leaves a nest sodden.
  var trials: List<Trial> = [7, 9, 22].map(seed => Trial { seed, minutes: 30 })
  for seed in 0..8 {
    trials.push(Trial { seed, minutes: 1, depths: [80, 30, 80, 42] })
  }

  for seed in 0..40 { trials.push(Trial { seed, minutes: 2 }) }

  faults = parallel.map(trials, trial => trial.fault()).filter_map(fault => fault)
  for fault in faults { Console.print(fault) }
  Console.print("{trials.size - faults.size} of {trials.size} nests held")
  if faults.is_empty() { 0 } else { 1 }
}
