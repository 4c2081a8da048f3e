// What the watcher has asked of the lake, and the latest scene from it.
import ./chain { StemId }
import ./engine { Engine, Orders }
import ./hand { Intent }
import ./heap { step_seconds }
import ./ripples { Ripple }
import ./scene { Scene }
import ./undo { Bookmark, Undo }
import ./water { Depth, usual_depth }

// A hidden tab gets no frames, so a long gap counts as a short one.
const longest_frame = 0.1
const note_seconds = 0.15
const fast_speed = 4.0

var seconds_owed = 0.0
var wants_wake = false
var undoing = Undo()

pub var seed = Random.below(1_000_000)
pub var depth: Depth = usual_depth
pub var shows_contacts = false
pub var is_fast = false
pub var latest: Scene? = none

// The notebook follows a few times a second, since figures that change in every frame can't be
// read.
pub var noted: Scene? = none
pub var rings: List<Ripple> = []

pub live has_wake = @wants_wake or (@latest is some(scene) and scene.water.wake_time is not none)
pub live has_undo = @undoing.is_ready()

// The egg whose death or hatching keeps the last pull or press from being undone.
pub live ended_egg = @undoing.ended_egg()

pub fn set_depth(wanted: Depth) { @depth = wanted }

pub fn show_contacts(is_on: Bool) { @shows_contacts = is_on }

pub fn fast_forward(is_on: Bool) { @is_fast = is_on }

pub fn send_wake() { @wants_wake = true }

pub fn start_again() {
  @seed += 1
  @depth = usual_depth
  @wants_wake = false
  @undoing = Undo()
}

pub fn set_bookmark() {
  // By the time that this is used, the watcher won't be pointing at that stem.
  scene = @latest.map(seen => Scene { ..seen, watched: none, chain: [] })
  @undoing.set_bookmark(Bookmark { depth: @depth, wants_wake: @wants_wake, scene, rings: @rings })
}

pub fn undo() {
  kept = @undoing.go_back() else return
  (@depth, @wants_wake, @rings) = (kept.depth, kept.wants_wake, kept.rings)
  (@latest, @noted) = (kept.scene, kept.scene)
}

// Does one frame's work. Returns false if no step was due.
pub fn advance(edit running: Engine, intent: Intent, watched: StemId?, seconds: F64) -> Bool {
  speed = if @is_fast and intent is :rest { fast_speed } else { 1.0 }
  steps = take_steps_due(seconds, speed)
  if steps == 0 { return false }

  orders = Orders {
    intent,
    depth: @depth,
    sends_wake: @wants_wake,
    watched,
    shows_contacts: @shows_contacts,
  }

  @undoing.pass_on_requests(edit running)
  show(running.advance(orders, steps), speed)
  @undoing.follow(running)
  @wants_wake = false
  true
}

// The lake moves in fixed steps, whatever the screen's rate and the speed are, so it always comes
// out the same.
fn take_steps_due(seconds: F64, speed: F64) -> Int {
  @seconds_owed += min(seconds, longest_frame) * speed
  steps = (@seconds_owed / step_seconds).round().to_int_clamped(0, 100)
  @seconds_owed -= F64(steps) * step_seconds
  steps
}

fn show(take scene: Scene, speed: F64) {
  if @latest is some(before) { ripples.follow(edit @rings, before, scene) }
  if (scene.water.time - (@noted?.water.time else -1.0)).abs() > note_seconds * speed {
    @noted = scene
  }

  @latest = scene
}
