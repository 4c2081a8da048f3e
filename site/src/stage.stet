// The canvas, and the loop that keeps it painted.
import browser

import ./art/picture
import ./engine
import ./state

// Past this, more pixels cost more time than they're worth.
const most_pixel_ratio = 2.0

fn animate(canvas: HTMLCanvasElement) {
  pen = canvas.get_context("2d") else return
  var running = engine.start(Random.below(1_000_000))
  var last_frame = await Window.next_frame()
  loop {
    now = await Window.next_frame()
    state.advance(edit running, (now - last_frame) / 1000.0)
    last_frame = now
    paint(canvas, pen)
  }
}

fn paint(canvas: HTMLCanvasElement, pen: CanvasRenderingContext2D) {
  scene = state.latest else return
  (width, height) = (F64(canvas.client_width), F64(canvas.client_height))
  if width == 0.0 or height == 0.0 { return }

  ratio = min(window.device_pixel_ratio, most_pixel_ratio)
  (across, down) =
    ((width * ratio).to_int_clamped(1, 8192), (height * ratio).to_int_clamped(1, 8192))
  if canvas.width != across or canvas.height != down {
    canvas.width = across
    canvas.height = down
  }

  pen.set_transform(F64(across) / width, 0, 0, F64(down) / height, 0, 0)
  picture.paint(pen, state.viewpoint.lens(width, height, scene.water.level), scene)
}

pub view Stage() {
  <canvas
    id="lake"
    role="img"
    aria-label="A grebe's nest"
    on.mount={await animate(element)}
  ></canvas>
}
