// Pulls the floor from under many clutches of cold eggs, and counts how she does with those that
// stray while there are stems to fetch.
// Run `stet build slow/chilled_eggs.stet && tmp/chilled_eggs`. It takes minutes.
import parallel

import ../site/src/clutch { egg_ids }
import ../site/src/egg { Egg, Embryo }
import ../site/src/handling
import ../site/src/lake { Lake }

// From 12 to 31 of the floor's stems are pulled out by their ends.
fn with_thin_floor(seed: Int) -> Lake {
  var lake = Lake(seed, eggs: [Egg.living(Embryo { growth: 0, warmth: 28 * egg.degree }); 3])
  for _ in 0..120 { lake.step() }
  handling.thin_floor(edit lake, 12 + seed % 20)
  lake
}

table Ending | label: Str {
  untouched  | "had no chilled egg that needed more than a nudge"
  freed      | "had a chilled egg taken in her bill"
  late       | "had one left out for a minute of her being home, though it had a floor"
  lost       | "lost an egg after she had taken hold of it"
}

// How things go in the next three minutes.
fn ending_of(seed: Int) -> Ending {
  var lake = with_thin_floor(seed), was_held = [false; 3], steps_left_out = [0; 3]
  for _ in 0..3 * 60 * 60 {
    lake.step()
    all = lake.clutch()
    for id in egg_ids {
      is_chilled = lake.eggs[id].is_too_cold_to_grow()
      was_held[id] = was_held[id] or (is_chilled and lake.bird.has_in_bill(id))
      if was_held[id] and all.is_gone(id) { return :lost }

      is_due = is_chilled and all.needs_rescue(id) and all.berth_for(id) is not none
      is_home = lake.bird.errand is :brooding | :freeing(_)
      steps_left_out[id] = if is_due { steps_left_out[id] + Int(is_home) } else { 0 }
      if steps_left_out[id] >= 60 * 60 { return :late }
    }
  }

  if was_held.has(true) { :freed } else { :untouched }
}

fn main() -> u8 {
  seeds = List.filled_by(80, i => i + 1)
  endings = parallel.map(seeds, seed => ending_of(seed))
  for ending in Ending.all {
    those = seeds.filter(seed => endings[seed - 1] == ending).map(seed => "{seed}")
    Console.print("{those.size} {ending.label}: {those.join(" ")}")
  }

  if endings.has(:lost) or endings.has(:late) { 1 } else { 0 }
}
