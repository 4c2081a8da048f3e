// She has half an hour to get every stem back after a total wreck, which is too long for the gate.
// Run `stet build slow/wrecks.stet && tmp/wrecks`.
import parallel

import ../site/src/chain { stem_count }
import ../site/src/handling

// Whether she rebuilt it, and a line that says how it went.
fn rebuild(seed: Int) -> (Bool, Text) {
  var lake = handling.wreck(seed)
  for _ in 0..30 * 60 * 60 {
    lake.step()
    count = lake.census.tally().nest
    if count == 1 or count == stem_count { break }
  }

  (count, minutes) = (lake.census.tally().nest, lake.water.time / 60.0)
  (count == stem_count, "nest {seed} had {count} stems after {minutes.to_fixed(1)} minutes")
}

fn main() -> u8 {
  endings = parallel.map([1, 2, 3, 4], seed => rebuild(seed))
  for (_, line) in endings { Console.print(line) }
  if endings.all(((is_whole, _)) => is_whole) { 0 } else { 1 }
}
