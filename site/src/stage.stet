// The canvas, and the loop that keeps it painted.
import browser
import icons { Icon }

import ./art/overlay
import ./art/picture
import ./engine
import ./gesture { Tool }
import ./pointer
import ./state
import ./words

// Past this, more pixels cost more time than they're worth.
const most_pixel_ratio = 2.0

fn animate(canvas: HTMLCanvasElement) {
  pen = canvas.get_context("2d") else return
  pointer.reset()
  var running = engine.start(state.seed)
  var last_frame = await Window.next_frame()
  loop {
    now = await Window.next_frame()
    pointer.keep_time(now)
    if state.advance(
      edit running,
      pointer.intent(),
      pointer.watched(),
      (now - last_frame) / 1000.0,
    ) {
      paint(canvas, pen)
    }

    last_frame = now
  }
}

fn paint(canvas: HTMLCanvasElement, pen: CanvasRenderingContext2D) {
  scene = state.latest else return
  (width, height) = (F64(canvas.client_width), F64(canvas.client_height))
  if width == 0.0 or height == 0.0 { return }

  ratio = min(window.device_pixel_ratio, most_pixel_ratio)
  (across, down) =
    ((width * ratio).to_int_clamped(1, 8192), (height * ratio).to_int_clamped(1, 8192))
  if canvas.width != across or canvas.height != down {
    canvas.width = across
    canvas.height = down
  }

  pen.set_transform(F64(across) / width, 0, 0, F64(down) / height, 0, 0)
  pointer.fit(width, height)

  // The red part is the notebook's, so that the nest and the ring never disagree.
  picture.paint(pen, pointer.lens, scene, state.rings, state.shows_contacts, state.noted?.lowest)
  if pointer.key_ring() is some(pixel) { overlay.paint_ring(pen, pixel) }
}

pub view Stage() {
  live caption = if state.noted is some(scene) and scene.watched is some(stem) {
    words.stem(scene, stem)
  } else {
    pointer.tool.hint
  }

  <section class="stage" aria-label="The lake">
    <canvas
      id="lake"
      key={state.seed}
      class.can-grab={state.latest?.watched is not none}
      class.holding={pointer.is_holding}
      role="application"
      tabindex="0"
      aria-label="A grebe's nest, afloat among standing reeds"
      aria-describedby="keys"
      on.mount={await animate(element)}
      on.pointerdown={pointer.press(event)}
      on.pointermove={pointer.move(event)}
      on.pointerup={pointer.lift(event)}
      on.pointercancel={pointer.end_press(event)}
      on.pointerleave={pointer.stop_pointing()}
      on.keydown={pointer.key(event)}
      on.blur={pointer.put_keys_away()}
      on.wheel={pointer.wheel(event)}
    ></canvas>
    <p id="keys">
      "Arrows move your hand, and Space takes hold or lets go. Shift and an arrow turns the view. + and − zoom."
    </p>
    <div class="tools">
      <div class="segmented" role="group" aria-label="Your hand">
        for tool in Tool.all {
          <button aria-pressed={tool == pointer.tool} on.click={pointer.choose(tool)}>
            <Icon name={if tool == :pull { icons.hand_grab } else { icons.arrow_down_to_line }}/>
            {tool.label}
          </button>
        }
      </div>
      <p id="caption">{@caption}</p>
    </div>
  </section>
}
