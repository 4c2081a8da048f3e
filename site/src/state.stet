// What the watcher has asked of the lake, and the latest scene from it.
import ./camera { Camera, Lens }
import ./engine { Engine }
import ./heap { step_seconds }
import ./scene { Scene }

// A hidden tab gets no frames, so a long gap counts as a short one.
const longest_frame = 0.1

var seconds_owed = 0.0

pub var latest: Scene? = none
pub var viewpoint = Camera {}

// The lake moves in fixed steps, whatever the screen's rate is.
pub fn advance(edit running: Engine, seconds: F64) {
  @seconds_owed += min(seconds, longest_frame)
  steps = (@seconds_owed / step_seconds).round().to_int_clamped(0, 100)
  @seconds_owed -= F64(steps) * step_seconds
  @latest = engine.advance(edit running, steps)
}
