// Handles many nests roughly, and then counts how she does with the eggs that have strayed.
// Run `stet build slow/stray_eggs.stet && tmp/stray_eggs`. It takes minutes.
import parallel
import random

import ../site/src/egg { Egg }
import ../site/src/handling
import ../site/src/lake { Lake }
import ../site/src/space { Point, radius_of, up }
import ../site/src/weave { first_egg }

fn roughly_handled(seed: Int) -> Lake {
  // She moves a dead egg like any other, and it can't hatch before it's counted.
  var lake = Lake(seed, eggs: [Egg.dead; 3]), rng = random.new(seed)
  for _ in 0..120 { lake.step() }
  for _ in 0..30 { handling.handle_roughly(edit lake, edit rng) }
  lake
}

fn eggs_to_save(lake: Lake) -> List<Point> {
  middles = lake.heap.rods[first_egg..].map(egg => egg.along(0, 0.5) - up(lake.water.level))
  middles.filter(middle => radius_of(middle) <= 32.0 and middle.z >= -4.0)
}

table Ending | label: Str {
  untouched  | "needed no more than a nudge"
  freed      | "had an egg freed"
  left_out   | "had one left out, as it was pinned or had no floor"
  lost       | "lost an egg after she had taken hold of one"
}

// How things stand once she's had nothing to fetch for a minute.
fn ending_of(seed: Int) -> Ending {
  var lake = roughly_handled(seed), steps_idle = 0
  var count_at_first_hold: Int? = none
  while steps_idle < 60 * 60 {
    if lake.water.time > 1800.0 { panic("she never finished patching nest {seed}") }
    lake.step()
    steps_idle = if lake.bird.errand is :brooding | :freeing(_) { steps_idle + 1 } else { 0 }
    if count_at_first_hold is none and lake.bird.errand is :freeing(rescue) and rescue.has_hold() {
      count_at_first_hold = eggs_to_save(lake).size
    }
  }

  eggs = eggs_to_save(lake)
  if count_at_first_hold is some(count) and eggs.size < count { return :lost }
  if eggs.any(middle => radius_of(middle) >= 8.0) { return :left_out }
  if count_at_first_hold is none { :untouched } else { :freed }
}

fn main() -> u8 {
  seeds = List.filled_by(64, i => i + 1)
  endings = parallel.map(seeds, seed => ending_of(seed))
  for ending in Ending.all {
    those = seeds.filter(seed => endings[seed - 1] == ending).map(seed => "{seed}")
    Console.print("{those.size} {ending.label}: {those.join(" ")}")
  }

  if endings.has(:lost) { 1 } else { 0 }
}
