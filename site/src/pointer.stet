// The watcher's pointer and camera. A press on the nest moves the hand, and one on the water moves
// the camera.
import extra/gestures

import ./camera { Camera, Lens, Pixel }
import ./chain { StemId }
import ./gesture { Gesture, Tool }
import ./hand { Intent }
import ./state

// A press may miss a stem by this many pixels.
const mouse_slack = 7.0
const finger_slack = 18.0

// The gesture that's under way, and the id of the mouse or finger that's making it.
data Hold { gesture: Gesture, pointer_id: Int }

var hold: Hold? = none
var turners = gestures.Pointers()
var canvas_size = (1.0, 1.0)

pub var viewpoint = Camera {}
pub var tool = Tool.pull
pub var position: Pixel? = none

pub live is_holding = @hold is not none

pub live lens =
  @viewpoint.lens(@canvas_size.0, @canvas_size.1, state.latest?.water.level else F64(state.depth))

pub fn fit(width: F64, height: F64) { @canvas_size = (width, height) }

pub fn choose(chosen: Tool) {
  let_go()
  @tool = chosen
}

pub fn let_go() { @hold = none }

pub fn press(event: PointerEvent) {
  // There's one hand, so a second finger can't take it over.
  if event.button != 0 or @is_holding { return }
  scene = state.latest else return
  pixel = Pixel { x: event.x, y: event.y }
  slack = if event.touch { finger_slack } else { mouse_slack }
  if @turners.count() == 0 and gesture.begin(@tool, scene, @lens, pixel, slack) is some(begun) {
    @hold = Hold { gesture: begun, pointer_id: event.id }
    @position = pixel
  } else {
    @turners.press(event)
    @position = none
  }
}

pub fn move(event: PointerEvent) {
  if @turners.move(event) is some(motion) {
    @viewpoint.turn(motion.dx, motion.dy, scale: motion.scale)
  }

  is_mine = if @hold is some(held) {
    held.pointer_id == event.id
  } else {
    @turners.count() == 0 and not event.touch
  }

  if is_mine { @position = Pixel { x: event.x, y: event.y } }
}

// This ends a press however it ends, whether it's lifted or interrupted.
pub fn lift(event: PointerEvent) {
  @turners.cancel(event)
  if @hold?.pointer_id != event.id { return }
  let_go()
  if event.touch { @position = none }
}

pub fn leave() {
  if not @is_holding { @position = none }
}

pub fn wheel(event: PointerEvent) {
  event.prevent_default()
  @viewpoint.turn(0.0, 0.0, scale: gestures.wheel(event, always_zooms: true).scale)
}

// What the hand should do in this frame.
pub fn intent() -> Intent {
  pixel = @position else return :rest
  scene = state.latest else return :rest
  seen_by = @lens
  if edit @hold is some(held) {
    held.gesture.intent(seen_by, pixel, scene.water.level)
  } else {
    :rest
  }
}

// The stem that's being pulled, or that a press would pull.
pub fn watched() -> StemId? {
  if @hold?.gesture is some(:pulling(grip, _)) { return grip.stem }
  if @tool != :pull { return none }
  gesture.pick(try state.latest, @lens, try @position, mouse_slack)?.stem
}

// A button that's let go in another window is never reported.
task let_go_on_blur {
  loop {
    await Window.wait_for(["blur"])
    let_go()
    @turners = gestures.Pointers()
  }
}
