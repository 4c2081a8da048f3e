// The watcher's pointer and camera. A press on the nest moves the hand, and one on the water moves
// the camera.
import extra/gestures

import ./camera { Camera, Lens, Pixel }
import ./chain { StemId }
import ./gesture { Gesture, Tool }
import ./hand { Intent }
import ./space
import ./state

// A press may miss a stem by this many pixels.
const mouse_slack = 7.0
const finger_slack = 18.0

// The keys move a pointer of their own, by this many pixels at a time.
const keyboard_id = -1
const key_stride = 16.0

// The gesture that's under way, and the id of the mouse or finger that's making it.
data Hold { gesture: Gesture, pointer_id: Int }

var hold: Hold? = none
var turners = gestures.Pointers()
var canvas_size = (1.0, 1.0)

pub var viewpoint = Camera {}
pub var tool = Tool.pull
pub var position: Pixel? = none
pub var is_keyboard = false

pub live is_holding = @hold is not none

live level = state.latest?.water.level else F64(state.depth)
pub live lens = @viewpoint.lens(@canvas_size.0, @canvas_size.1, @level)

pub fn fit(width: F64, height: F64) { @canvas_size = (width, height) }

pub fn choose(chosen: Tool) {
  let_go()
  @tool = chosen
}

fn take_hold(begun: Gesture, pointer_id: Int) {
  state.remember()
  @hold = Hold { gesture: begun, pointer_id }
}

fn let_go() { @hold = none }

// Forgets every press, for when their ends won't be heard of.
pub fn reset() {
  let_go()
  @turners = gestures.Pointers()
}

pub fn press(event: PointerEvent) {
  put_keys_away()

  // There's one hand, so a second finger can't take it over.
  if event.button != 0 or @is_holding { return }
  scene = state.latest else return
  pixel = Pixel { x: event.x, y: event.y }
  slack = if event.touch { finger_slack } else { mouse_slack }
  if @turners.count() == 0 and gesture.begin(@tool, scene, @lens, pixel, slack) is some(begun) {
    take_hold(begun, event.id)
    @position = pixel
  } else {
    @turners.press(event)
    @position = none
  }
}

pub fn move(event: PointerEvent) {
  if @turners.move(event) is some(motion) {
    @viewpoint.turn(motion.dx, motion.dy, scale: motion.scale)
  }

  is_mine = if @hold is some(held) {
    held.pointer_id == event.id
  } else {
    @turners.count() == 0 and not event.touch
  }

  if is_mine {
    (@position, @is_keyboard) = (Pixel { x: event.x, y: event.y }, false)
  }
}

// This ends a press however it ends, whether it's lifted or interrupted.
pub fn lift(event: PointerEvent) {
  @turners.cancel(event)
  if @hold?.pointer_id != event.id { return }
  let_go()
  if event.touch { @position = none }
}

pub fn leave() {
  if not @is_holding { @position = none }
}

pub fn wheel(event: PointerEvent) {
  event.prevent_default()
  @viewpoint.turn(0.0, 0.0, scale: gestures.wheel(event, always_zooms: true).scale)
}

pub fn key(event: KeyEvent) {
  if event.ctrl or event.meta or event.alt { return }
  match event.key {
    "ArrowLeft" => nudge(-key_stride, 0.0, event.shift)
    "ArrowRight" => nudge(key_stride, 0.0, event.shift)
    "ArrowUp" => nudge(0.0, -key_stride, event.shift)
    "ArrowDown" => nudge(0.0, key_stride, event.shift)
    "+" | "=" => @viewpoint.turn(0.0, 0.0, scale: 1.15)
    "-" => @viewpoint.turn(0.0, 0.0, scale: 1.0 / 1.15)
    " " | "Enter" => if not event.repeat { take_or_let_go() }
    "Escape" => let_go()
    else => return
  }

  event.prevent_default()
}

// The keys' pointer begins on the near side of the rim.
fn key_position() -> Pixel {
  @position else @lens.project(@lens.near * 21.0 + space.up(@level + 6.0))
}

fn nudge(across: F64, down: F64, turns_view: Bool) {
  if turns_view {
    @viewpoint.turn(across, down)
    return
  }

  from = key_position()
  @position = Pixel {
    x: (from.x + across).clamp(0.0, @lens.width),
    y: (from.y + down).clamp(0.0, @lens.height),
  }

  @is_keyboard = true
}

fn take_or_let_go() {
  if @is_holding {
    let_go()
    return
  }

  scene = state.latest else return
  pixel = key_position()
  (@position, @is_keyboard) = (pixel, true)
  begun = gesture.begin(@tool, scene, @lens, pixel, finger_slack) else return
  take_hold(begun, keyboard_id)
}

pub fn put_keys_away() {
  if @hold?.pointer_id == keyboard_id { let_go() }
  if @is_keyboard and not @is_holding { @position = none }
  @is_keyboard = false
}

// What the hand should do in this frame.
pub fn intent() -> Intent {
  pixel = @position else return :rest
  (seen_by, depth) = (@lens, @level)
  if edit @hold is some(held) { held.gesture.intent(seen_by, pixel, depth) } else { :rest }
}

// The stem that's being pulled, or that a press would pull.
pub fn watched() -> StemId? {
  if @hold?.gesture is some(:pulling(grip, _)) { return grip.stem }
  if @tool != :pull { return none }
  gesture.pick(try state.latest, @lens, try @position, mouse_slack)?.stem
}

// A button that's let go in another window is never reported.
task let_go_on_blur {
  loop {
    await Window.wait_for(["blur"])
    reset()
  }
}
