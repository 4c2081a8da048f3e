// A slow model of the rim, which feels along each stem in tiny steps. It shares no code with the
// survey.
import ./census { Place }
import ./rim { PartId, Rim }
import ./rod { Rod }

const stride = 0.02

// A part's real height is no less than `least` and no more than `most`. They're in millimeters,
// rounded down to a multiple of five, and are nearly always the same.
pub data Bounds { least: Int, most: Int }

const gap = -800

pub fn real_heights(stems: [Rod], places: [Place], level: F64) -> List<Bounds> {
  var parts = List.filled(16, Bounds { least: gap, most: gap })
  for id, stem in stems {
    if places[id] != :nest { continue }
    for i in 1..stem.nodes.size {
      (start, run) = (stem.nodes[i - 1].at, stem.nodes[i].at - stem.nodes[i - 1].at)
      steps = whole(run.length() / stride) + 1
      for step in 0..=steps {
        place = start + run * (F64(step) / F64(steps))
        feel(edit parts, place.x, place.y, place.z + stem.radius - level)
      }
    }
  }

  parts
}

// No stem of the nest stands higher in a part than is shown, and some stem does reach that height.
pub fn expect_real_heights(shown: Rim, stems: [Rod], places: [Place], level: F64) {
  for id, real in real_heights(stems, places, level) {
    expect real.least <= shown.parts[id].height <= real.most
  }
}

// Each point of a stem is within a stride of one that's felt, so `most` allows that much every way.
fn feel(edit parts: [Bounds], x: F64, y: F64, top: F64) {
  radius = x.hypot(y)
  if not (16.0 - stride <= radius <= 28.0 + stride) { return }

  degrees = y.atan2(x).to_degrees()
  blur = (stride / radius).to_degrees()
  for side in [degrees - blur, degrees + blur] {
    edit near = parts[sixteenth(side)]
    near.most = max(near.most, rounded_down(top + stride))
  }

  // A point that's right on a border could be said to be on either side.
  if 16.0 <= radius <= 28.0 and sixteenth(degrees - 1e-9) == sixteenth(degrees + 1e-9) {
    edit part = parts[sixteenth(degrees)]
    part.least = max(part.least, rounded_down(top))
  }
}

pub fn part_at(bearing: F64) -> PartId { sixteenth(bearing.to_degrees()) }

fn sixteenth(degrees: F64) -> Int { whole(degrees / 22.5 + 0.5).floor_mod(16) }

fn rounded_down(centimeters: F64) -> Int { whole(centimeters * 2.0) * 5 }

fn whole(number: F64) -> Int { number.floor().to_int() else panic("it's finite") }
