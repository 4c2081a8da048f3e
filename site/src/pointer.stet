// The watcher's pointer and camera. A press on the nest moves the hand, and one on the water moves
// the camera.
import extra/gestures

import ./camera { Camera, Lens, Pixel }
import ./chain { StemId }
import ./gesture { Gesture, Tool }
import ./hand { Intent }
import ./space
import ./state

// A press may miss a stem by this many pixels.
const mouse_slack = 7.0
const finger_slack = 18.0

// The keys move a pointer of their own, by this many pixels at a time.
const keyboard_id = -1
const key_stride = 16.0

// Two fingers that land within this many milliseconds of each other are a pinch.
const pinch_time = 250.0

// The gesture that's under way, and the id of the mouse or finger that's making it. `seen_from` is
// the view in which the pointer last moved, so that turning or zooming doesn't move the hand.
data Hold { gesture: Gesture, pointer_id: Int, seen_from: Camera }

// A finger that has landed on the nest, and may yet be half of a pinch.
data Touch { gesture: Gesture, landed: F64, latest: PointerEvent }

var hold: Hold? = none
var waiting: Touch? = none
var turners = gestures.Pointers()
var canvas_size = (1.0, 1.0)

pub var viewpoint = Camera {}
pub var tool = Tool.pull
pub var position: Pixel? = none
pub var is_keyboard = false

pub live is_holding = @hold is not none

live level = state.latest?.water.level else F64(state.depth)
pub live lens = lens_of(@viewpoint)

fn lens_of(seen_from: Camera) -> Lens { seen_from.lens(@canvas_size.0, @canvas_size.1, @level) }

pub fn fit(width: F64, height: F64) { @canvas_size = (width, height) }

pub fn choose(chosen: Tool) {
  let_go()
  @tool = chosen
}

fn take_hold(begun: Gesture, pointer_id: Int, pixel: Pixel) {
  state.remember()
  (@hold, @waiting) = (Hold { gesture: begun, pointer_id, seen_from: @viewpoint }, none)
  (@position, @is_keyboard) = (pixel, pointer_id == keyboard_id)
}

fn let_go() { (@hold, @waiting) = (none, none) }

fn move_to(pixel: Pixel, is_keyboard: Bool) {
  if @position != pixel and edit @hold is some(held) { held.seen_from = @viewpoint }
  (@position, @is_keyboard) = (pixel, is_keyboard)
}

fn pixel_of(event: PointerEvent) -> Pixel { Pixel { x: event.x, y: event.y } }

fn stop_waiting() {
  touch = @waiting.take() else return
  take_hold(touch.gesture, touch.latest.id, pixel_of(touch.latest))
}

// A finger takes hold once it's too late for a second to make a pinch of it.
pub fn keep_time(now: F64) {
  if @waiting is some(touch) and now - touch.landed > pinch_time { stop_waiting() }
}

// Forgets every press, for when their ends won't be heard of.
pub fn reset() {
  let_go()
  @turners = gestures.Pointers()
}

pub fn press(event: PointerEvent) {
  keep_time(event.time_stamp)
  if not @is_holding { put_keys_away() }
  if event.touch and @waiting.take() is some(first) { @turners.press(first.latest) }

  // There's one hand, and only the keys can have it taken from them.
  is_taken = @waiting is not none or (@hold is some(held) and held.pointer_id != keyboard_id)
  if event.button != 0 or is_taken { return }
  scene = state.latest else return
  pixel = pixel_of(event)
  slack = if event.touch { finger_slack } else { mouse_slack }
  if @turners.count() == 0 and gesture.begin(@tool, scene, @lens, pixel, slack) is some(begun) {
    if event.touch {
      @waiting = Touch { gesture: begun, landed: event.time_stamp, latest: event }
    } else {
      take_hold(begun, event.id, pixel)
    }
  } else {
    @turners.press(event)
    if not @is_holding { @position = none }
  }
}

pub fn move(event: PointerEvent) {
  if edit @waiting is some(touch) and touch.latest.id == event.id { touch.latest = event }
  if @turners.move(event) is some(motion) {
    @viewpoint.turn(motion.dx, motion.dy, scale: motion.scale)
  }

  is_mine = if @hold is some(held) {
    held.pointer_id == event.id
  } else {
    @turners.count() == 0 and not event.touch
  }

  if is_mine { move_to(pixel_of(event), false) }
}

// A tap counts as taking hold, just as a click does.
pub fn lift(event: PointerEvent) {
  if @waiting?.latest.id == event.id { stop_waiting() }
  end_press(event)
}

// This ends a press however it ends, whether it's lifted or interrupted.
pub fn end_press(event: PointerEvent) {
  @turners.cancel(event)
  if @waiting?.latest.id == event.id { @waiting = none }
  if @hold?.pointer_id != event.id { return }
  let_go()
  if event.touch { @position = none }
}

pub fn leave() {
  if not @is_holding { @position = none }
}

pub fn wheel(event: PointerEvent) {
  event.prevent_default()
  @viewpoint.turn(0.0, 0.0, scale: gestures.wheel(event, always_zooms: true).scale)
}

pub fn key(event: KeyEvent) {
  if event.ctrl or event.meta or event.alt { return }
  match event.key {
    "ArrowLeft" => nudge(-key_stride, 0.0, event.shift)
    "ArrowRight" => nudge(key_stride, 0.0, event.shift)
    "ArrowUp" => nudge(0.0, -key_stride, event.shift)
    "ArrowDown" => nudge(0.0, key_stride, event.shift)
    "+" | "=" => @viewpoint.turn(0.0, 0.0, scale: 1.15)
    "-" => @viewpoint.turn(0.0, 0.0, scale: 1.0 / 1.15)
    " " | "Enter" => if not event.repeat { take_or_let_go() }
    "Escape" => let_go()
    else => return
  }

  event.prevent_default()
}

// The keys' pointer begins on the near side of the rim.
fn key_position() -> Pixel {
  @position else @lens.project(@lens.near * 21.0 + space.up(@level + 6.0))
}

fn nudge(across: F64, down: F64, turns_view: Bool) {
  if turns_view {
    @viewpoint.turn(across, down)
    return
  }

  from = key_position()
  to = Pixel {
    x: (from.x + across).clamp(0.0, @lens.width),
    y: (from.y + down).clamp(0.0, @lens.height),
  }

  move_to(to, true)
}

fn take_or_let_go() {
  if @is_holding {
    let_go()
    return
  }

  scene = state.latest else return
  pixel = key_position()
  (@position, @is_keyboard) = (pixel, true)
  begun = gesture.begin(@tool, scene, @lens, pixel, finger_slack) else return
  take_hold(begun, keyboard_id, pixel)
}

pub fn put_keys_away() {
  if @hold?.pointer_id == keyboard_id { let_go() }
  if @is_keyboard and not @is_holding { @position = none }
  @is_keyboard = false
}

// What the hand should do in this frame.
pub fn intent() -> Intent {
  pixel = @position else return :rest
  (seen_by, depth) = (lens_of(@hold?.seen_from else @viewpoint), @level)
  if edit @hold is some(held) { held.gesture.intent(seen_by, pixel, depth) } else { :rest }
}

// The stem that's being pulled, or that a press would pull.
pub fn watched() -> StemId? {
  if @hold?.gesture is some(:pulling(grip, _)) { return grip.stem }
  if @tool != :pull { return none }
  gesture.pick(try state.latest, @lens, try @position, mouse_slack)?.stem
}

// A button that's let go in another window is never reported.
task let_go_on_blur {
  loop {
    await Window.wait_for(["blur"])
    reset()
  }
}
