// One try at bringing in a stray egg. She stoops to it, works it up and out, and sets it with the
// others. If it's pinned, or the floor has gone, she puts it back somewhere safe.
import ./body { Body, clambering_speed }
import ./clutch { Clutch, EggId, middle_of, top_of }
import ./heap { step_seconds }
import ./space { Point, around, at_height, limited, origin, radius_of, ramp, up }

pub table Stage | most_steps: Int {
  stooping      | 300
  lifting       | 420
  returning     | 180
  setting       | 240
}

// She stands this far from the egg, on its inner side, so that her weight doesn't tip it outward.
const standing_distance = 18.0

// The heights of these places are above the lake, since that may rise or fall meanwhile.
pub data Rescue {
  egg: EggId,
  stage: Stage = :stooping,
  // How long she's been at this stage.
  steps: Size = 0,
  found_at: Point = origin,
  // Where she's taking it, and how high she has to lift it to get it there.
  aim: Point = origin,
  clear_height: F64 = 0.0,
}

pub fn Rescue.has_hold(self) -> Bool { @stage != :stooping }

// The most steps that it can still take.
pub spec fn Rescue.steps_left(self) -> Int {
  claim 1 <= result <= 19 * 60

  later = match @stage {
    :stooping => 840
    :lifting => 420
    :returning => 240
    :setting => 0
  }

  max(@stage.most_steps - @steps, 1) + later
}

// Does one step, and returns the rescue as it then is, or none if it's over. `is_wanted` says
// whether she'd still begin it.
pub fn Rescue.after(self, edit body: Body, clutch: Clutch, is_wanted: Bool) -> Rescue? {
  claim if result is some(next) { next.egg == @egg and next.steps_left() < @steps_left() }

  // Once she has hold of an egg, she never just drops it.
  claim if @has_hold() {
    if result is some(next) { next.has_hold() } else { @stage == :setting }
  }

  // Whenever she chooses where to take it, that's either over a floor or where she found it.
  claim if result is some(next) and next.has_hold() {
    if @stage is :returning | :setting {
      identical(next.aim, @aim)
    } else {
      clutch.has_floor(next.aim) or identical(next.aim, @found_at)
    }
  }

  // It's only taken up if it's wanted.
  claim if not @has_hold() and result is not none { is_wanted }

  middle = middle_of(clutch.eggs[@egg])
  here = middle - up(clutch.level)
  var next = Rescue { ..self, steps: @steps + 1 }
  if not @has_hold() { next.found_at = here }

  body.sidle(
    middle - around(space.bearing_to(next.found_at), standing_distance),
    speed: clambering_speed,
  )
  is_facing = body.face(middle) < 0.7
  body.stretch(
    if is_facing or @has_hold() { top_of(clutch.eggs[@egg]) + @lead(here) } else { none }
  )

  is_late = next.steps >= @stage.most_steps
  is_there = radius_of(here - @aim) < 1.0
  match @stage {
    :stooping => {
      if is_late or not is_wanted { return none }
      berth = try clutch.berth_for(@egg)
      if (body.bill - top_of(clutch.eggs[@egg])).length() < 1.0 {
        next.clear_height = clutch.clear_height(middle, berth)
        next.begin(:lifting, berth)
      }
    }
    :lifting => if is_late or not clutch.has_floor(@aim) {
      has_gained = radius_of(here) < radius_of(@found_at) and clutch.has_floor(here)
      next.begin(:returning, if has_gained { here } else { @found_at })
    } else if is_there {
      next.begin(:setting, @aim)
    }
    :returning => if is_there or is_late { next.begin(:setting, @aim) }
    :setting => {
      has_landed = @steps > 30 and clutch.eggs[@egg].nodes[0].velocity.z > -2.5
      if has_landed or is_late { return none }
    }
  }

  next
}

fn Rescue.begin(edit self, stage: Stage, aim: Point) { (@stage, @steps, @aim) = (stage, 0, aim) }

// How far ahead of the egg she holds her bill, which draws it that way.
fn Rescue.lead(self, here: Point) -> Point {
  way = @aim - here

  // So that it goes over the stems, and not through them, it rises before it goes far across.
  across = limited(at_height(way, 0.0), 3.0)
  match @stage {
    :stooping => origin
    :lifting => {
      onward = limited(at_height(across, @clear_height - here.z), 1.8)

      // One that doesn't come at once is worked round and round.
      seconds = F64(@steps) * step_seconds
      waggle = 1.4 * ramp(seconds, 1.5, 3.0) * ramp(radius_of(way), 2.0, 5.0)
      limited(onward + around(4.0 * seconds, waggle), 2.0)
    }
    :returning => limited(at_height(across, way.z), 1.8)
    :setting => at_height(limited(across, 1.8), -0.6)
  }
}
