// The watcher's pointer and camera. A press on the nest moves the hand, and one on the water moves
// the camera. Both can go on at once, as when the keys hold a stem and two fingers zoom. So `doing`
// says what the hand is doing, and `presses` what any other press is.
import extra/gestures

import ./camera { Camera, Lens, Pixel }
import ./chain { StemId }
import ./gesture { Gesture, Tool }
import ./hand { Intent }
import ./space
import ./state

// A press may miss a stem by this many pixels.
const mouse_slack = 7.0
const finger_slack = 18.0

// An arrow key moves the cursor by this many pixels.
const key_stride = 16.0

// Two fingers that land within this many milliseconds of each other are a pinch.
const pinch_time = 250.0

type Doing = away | pointing(Cursor) | holding(Cursor, Hold)

// Where the watcher is pointing, and whether it was the keys that last moved it.
data Cursor { pixel: Pixel, is_by_keys: Bool = false }

// `seen_from` is the view in which the cursor last moved, so that turning or zooming doesn't move
// the hand.
data Hold { gesture: Gesture, holder: Holder, seen_from: Camera }

// The mouse or finger that has this id, or the keys.
type Holder = pointer(id: Int) | keys

type Presses = idle | undecided(Touch) | turning(gestures.Pointers)

// A finger that has landed on the nest, and may yet be half of a pinch.
data Touch { gesture: Gesture, landed: F64, latest: PointerEvent }

var doing = Doing.away
var presses = Presses.idle
var canvas_size = (1.0, 1.0)

pub var viewpoint = Camera {}
pub var tool = Tool.pull

pub live is_holding = @doing is :holding(_, _)

live level = state.latest?.water.level else F64(state.depth)
pub live lens = lens_of(@viewpoint)

fn lens_of(seen_from: Camera) -> Lens { seen_from.lens(@canvas_size.0, @canvas_size.1, @level) }

pub fn fit(width: F64, height: F64) { @canvas_size = (width, height) }

pub fn choose(chosen: Tool) {
  let_go()
  @tool = chosen
}

// What each frame asks

// A finger takes hold once it's too late for a second to make a pinch of it.
pub fn keep_time(now: F64) {
  if @presses is :undecided(touch) and now - touch.landed > pinch_time { take_hold_by(touch) }
}

// What the hand should do in this frame.
pub fn intent() -> Intent {
  :holding(cursor, hold) = @doing else return :rest
  var going_on = hold.gesture
  wanted = going_on.intent(lens_of(hold.seen_from), cursor.pixel, @level)
  @doing = :holding(cursor, Hold { ..hold, gesture: going_on })
  wanted
}

// The stem that's being pulled, or that a press would pull.
pub fn watched() -> StemId? {
  if @doing is :holding(_, hold) and hold.gesture is :pulling(grip, _) { return grip.stem }
  if @tool != :pull { return none }
  gesture.pick(try state.latest, @lens, try @doing.cursor()?.pixel, mouse_slack)?.stem
}

// The keys have no arrow on the screen, so a ring is painted here for them.
pub fn key_ring() -> Pixel? {
  cursor = try @doing.cursor()
  if cursor.is_by_keys { cursor.pixel } else { none }
}

// Pointing, taking hold and letting go. Apart from `intent`, only these change `doing`.

fn Doing.cursor(self) -> Cursor? {
  match self {
    :away => none
    :pointing(cursor) | :holding(cursor, _) => cursor
  }
}

// Ask this, and don't compare an optional Holder. As JavaScript, Stet 56 finds `some(:pointer(1))`
// equal to `some(:keys)`.
fn Doing.is_held_by(self, holder: Holder) -> Bool {
  self is :holding(_, hold) and hold.holder == holder
}

fn point(cursor: Cursor) {
  @doing = match @doing {
    :holding(last, hold) if last.pixel == cursor.pixel => :holding(cursor, hold)
    :holding(_, hold) => :holding(cursor, Hold { ..hold, seen_from: @viewpoint })
    :away | :pointing(_) => :pointing(cursor)
  }
}

// A hand that has hold keeps its cursor.
pub fn stop_pointing() {
  if @doing is :pointing(_) { @doing = :away }
}

fn take_hold(begun: Gesture, holder: Holder, pixel: Pixel) {
  state.set_bookmark()
  forget_undecided_finger()
  @doing = :holding(
    Cursor { pixel, is_by_keys: holder is :keys },
    Hold { gesture: begun, holder, seen_from: @viewpoint },
  )
}

fn let_go() {
  forget_undecided_finger()
  if @doing is :holding(cursor, _) { @doing = :pointing(cursor) }
}

// The mouse and fingers

pub fn press(event: PointerEvent) {
  keep_time(event.time_stamp)
  if not @is_holding { put_keys_away() }

  // There's one hand, and only the keys can have it taken from them.
  is_taken = @is_holding and not @doing.is_held_by(:keys)
  if event.button != 0 or is_taken { return }
  match @presses {
    :idle => press_first(event)
    :undecided(touch) => if event.touch { begin_pinch(touch.latest, event) }
    :turning(_) => turn_with(event)
  }
}

// On the nest, a mouse takes hold at once and a finger waits. Anywhere else, either turns the view.
fn press_first(event: PointerEvent) {
  scene = state.latest else return
  slack = if event.touch { finger_slack } else { mouse_slack }
  match gesture.begin(@tool, scene, @lens, pixel_of(event), slack) {
    none => turn_with(event)
    some(begun) if event.touch => {
      @presses = :undecided(Touch { gesture: begun, landed: event.time_stamp, latest: event })
    }
    some(begun) => take_hold(begun, :pointer(event.id), pixel_of(event))
  }
}

fn begin_pinch(first: PointerEvent, second: PointerEvent) {
  turn_with(first)
  turn_with(second)
}

fn turn_with(event: PointerEvent) {
  if @presses is not :turning(_) { @presses = :turning(gestures.Pointers()) }
  if edit @presses is :turning(pointers) { pointers.press(event) }
  stop_pointing()
}

pub fn move(event: PointerEvent) {
  if edit @presses is :undecided(touch) and touch.latest.id == event.id { touch.latest = event }
  if edit @presses is :turning(pointers) and pointers.move(event) is some(motion) {
    @viewpoint.turn(motion.dx, motion.dy, scale: motion.scale)
  }

  moves_cursor = if @is_holding {
    @doing.is_held_by(:pointer(event.id))
  } else {
    not event.touch and @presses is not :turning(_)
  }

  if moves_cursor { point(Cursor { pixel: pixel_of(event) }) }
}

// A tap counts as taking hold, just as a click does.
pub fn lift(event: PointerEvent) {
  if @presses is :undecided(touch) and touch.latest.id == event.id { take_hold_by(touch) }
  end_press(event)
}

// This ends a press however it ends, whether it's lifted or interrupted.
pub fn end_press(event: PointerEvent) {
  if edit @presses is :turning(pointers) { pointers.cancel(event) }
  was_last = match @presses {
    :idle => false
    :undecided(touch) => touch.latest.id == event.id
    :turning(pointers) => pointers.count() == 0
  }

  if was_last { @presses = :idle }
  if not @doing.is_held_by(:pointer(event.id)) { return }
  let_go()
  if event.touch { stop_pointing() }
}

// It takes the stem that it landed on, wherever it has moved since.
fn take_hold_by(touch: Touch) {
  take_hold(touch.gesture, :pointer(touch.latest.id), pixel_of(touch.latest))
}

fn forget_undecided_finger() {
  if @presses is :undecided(_) { @presses = :idle }
}

fn pixel_of(event: PointerEvent) -> Pixel { Pixel { x: event.x, y: event.y } }

pub fn wheel(event: PointerEvent) {
  event.prevent_default()
  @viewpoint.turn(0.0, 0.0, scale: gestures.wheel(event, always_zooms: true).scale)
}

// The keys

pub fn key(event: KeyEvent) {
  if event.ctrl or event.meta or event.alt { return }
  match event.key {
    "ArrowLeft" => nudge(-key_stride, 0.0, event.shift)
    "ArrowRight" => nudge(key_stride, 0.0, event.shift)
    "ArrowUp" => nudge(0.0, -key_stride, event.shift)
    "ArrowDown" => nudge(0.0, key_stride, event.shift)
    "+" | "=" => @viewpoint.turn(0.0, 0.0, scale: 1.15)
    "-" => @viewpoint.turn(0.0, 0.0, scale: 1.0 / 1.15)
    " " | "Enter" => if not event.repeat { take_or_let_go() }
    "Escape" => let_go()
    else => return
  }

  event.prevent_default()
}

// With no cursor to go on from, the keys begin on the near side of the rim.
fn key_position() -> Pixel {
  @doing.cursor()?.pixel else @lens.project(@lens.near * 21.0 + space.up(@level + 6.0))
}

fn nudge(across: F64, down: F64, turns_view: Bool) {
  if turns_view {
    @viewpoint.turn(across, down)
    return
  }

  from = key_position()
  to = Pixel {
    x: (from.x + across).clamp(0.0, @lens.width),
    y: (from.y + down).clamp(0.0, @lens.height),
  }

  point(Cursor { pixel: to, is_by_keys: true })
}

fn take_or_let_go() {
  if @is_holding {
    let_go()
    return
  }

  scene = state.latest else return
  pixel = key_position()
  point(Cursor { pixel, is_by_keys: true })
  begun = gesture.begin(@tool, scene, @lens, pixel, finger_slack) else return
  take_hold(begun, :keys, pixel)
}

// Ends whatever the keys were doing. If a mouse or a finger has hold, that only loses the ring.
pub fn put_keys_away() {
  if @doing.is_held_by(:keys) { let_go() }
  pixel = key_ring() else return
  if @is_holding { point(Cursor { pixel }) } else { stop_pointing() }
}

// Presses whose ends won't be heard of

pub fn reset() {
  let_go()
  @presses = :idle
}

// A button that's let go in another window is never reported.
task let_go_on_blur {
  loop {
    await Window.wait_for(["blur"])
    reset()
  }
}
