// What the watcher has asked of the lake, and the latest scene from it.
import ./chain { StemId }
import ./engine { Engine, Orders }
import ./hand { Intent }
import ./heap { step_seconds }
import ./ripples { Ripple }
import ./scene { Scene, SeenEgg }
import ./water { Depth, usual_depth }

// A hidden tab gets no frames, so a long gap counts as a short one.
const longest_frame = 0.1
const note_seconds = 0.15
const fast_speed = 4.0

// What the page knew when the hand last took hold. The engine remembers the lake itself.
data Bookmark { depth: Depth, wants_wake: Bool, scene: Scene?, rings: List<Ripple> }

type Request = remember | undo

var seconds_owed = 0.0
var wants_wake = false
var bookmark: Bookmark? = none

// Only a frame can reach the engine, so these wait for the next one, in the order they were made.
var requests: List<Request> = []

pub var seed = Random.below(1_000_000)
pub var depth: Depth = usual_depth
pub var shows_contacts = false
pub var is_fast = false
pub var latest: Scene? = none

// The notebook follows a few times a second, since figures that change in every frame can't be
// read.
pub var noted: Scene? = none
pub var rings: List<Ripple> = []

// The egg whose death or hatching keeps the last pull or press from being undone.
pub var ended_egg: SeenEgg? = none

pub live has_wake = @wants_wake or (@latest is some(scene) and scene.water.wake_time is not none)
pub live has_undo = @bookmark is not none

pub fn set_depth(wanted: Depth) { @depth = wanted }

pub fn show_contacts(is_on: Bool) { @shows_contacts = is_on }

pub fn fast_forward(is_on: Bool) { @is_fast = is_on }

pub fn send_wake() { @wants_wake = true }

pub fn start_again() {
  @seed += 1
  @depth = usual_depth
  @wants_wake = false
  (@bookmark, @ended_egg) = (none, none)
  @requests.clear()
}

pub fn remember() {
  // By the time that this is used, the watcher won't be pointing at that stem.
  scene = @latest.map(seen => Scene { ..seen, watched: none, chain: [] })
  @bookmark = Bookmark { depth: @depth, wants_wake: @wants_wake, scene, rings: @rings }
  @ended_egg = none
  @requests.push(:remember)
}

pub fn undo() {
  kept = @bookmark.take() else return
  (@depth, @wants_wake, @rings) = (kept.depth, kept.wants_wake, kept.rings)
  (@latest, @noted) = (kept.scene, kept.scene)
  @requests.push(:undo)
}

// The lake moves in fixed steps, whatever the screen's rate and the speed are, so it always comes
// out the same. Returns false if none was due.
pub fn advance(edit running: Engine, intent: Intent, watched: StemId?, seconds: F64) -> Bool {
  speed = if @is_fast and intent is :rest { fast_speed } else { 1.0 }
  @seconds_owed += min(seconds, longest_frame) * speed
  steps = (@seconds_owed / step_seconds).round().to_int_clamped(0, 100)
  if steps == 0 { return false }
  @seconds_owed -= F64(steps) * step_seconds

  for request in @requests {
    match request {
      :remember => running.remember()
      :undo => running.undo()
    }
  }

  orders = Orders {
    intent,
    depth: @depth,
    sends_wake: @wants_wake,
    watched,
    shows_contacts: @shows_contacts,
  }

  scene = running.advance(orders, steps)
  if @latest is some(before) { ripples.follow(edit @rings, before, scene) }
  if (scene.water.time - (@noted?.water.time else -1.0)).abs() > note_seconds * speed {
    @noted = scene
  }

  @ended_egg = running.ended_egg().map(id => scene.eggs[id])
  if @ended_egg is not none { @bookmark = none }

  @latest = scene
  @wants_wake = false
  @requests.clear()
  true
}
