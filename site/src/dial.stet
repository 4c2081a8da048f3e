// The rim as seen from above, turned to match the picture. Each part is a wedge whose length is its
// height, so a part that's under water points inward.
import math { pi }
import widgets/list_keys

import ./rim { Part, part_count }
import ./scene { Scene }
import ./space { around }
import ./words

const waterline = 27.0

// This is in the dial's units for each millimeter.
const wedge_scale = 0.16

// This has room for most nests, so the dial keeps its size as they bob.
const usual_radius = 56.0

// How far from the middle a part's wedge ends. A gap's goes all the way in.
fn end_of(part: Part) -> F64 {
  length = max(F64(part.height) * wedge_scale, -waterline)
  waterline + (if length.abs() < 1.0 { 1.0.copysign(length) } else { length })
}

// A wedge that lies along the x axis.
fn wedge(part: Part) -> Text {
  end = end_of(part)
  half = 0.88 * pi / F64(part_count)
  corners = [
    around(-half, waterline),
    around(-half, end),
    around(half, end),
    around(half, waterline),
  ]
  corners.map(corner => "{corner.x.to_fixed(1)},{corner.y.to_fixed(1)}").join(" ")
}

// `bearing` is the watcher's, which is drawn at the bottom.
pub view Dial(scene: Scene, bearing: F64) {
  // Tab comes to this part, and the arrows go on round the ring from it.
  var current: Size = 0
  var is_focused = false
  var pointed_at: Int? = none
  live shown: Int? = if @is_focused { @pointed_at else @current } else { @pointed_at }

  // The whole dial shrinks to fit a taller part.
  live radius = max(usual_radius, (scene.rim.parts.map(part => end_of(part) + 1.0).max() else 0.0))

  fn go_round(event: KeyEvent) {
    move = list_keys.move_for(event.key, :row) else return
    next = list_keys.item_after(move, @current, part_count, :wrap, _ => true) else return
    event.prevent_default()
    @pointed_at = none
    Window.focus("part-{next}")
  }

  <svg
    class="dial"
    viewBox="{-@radius} {-@radius} {2.0 * @radius} {2.0 * @radius}"
    role="group"
    aria-label="The rim's height, all round"
    on.keydown={go_round(event)}
  >
    <g transform="scale(1 -1) rotate({-90.0 - bearing.to_degrees()})">
      <circle r={waterline}/>
      for id in 0..part_count {
        part = scene.rim.parts[id]
        <polygon
          id="part-{id}"
          class="part-{part.access.name}"
          class.lowest={scene.lowest == id}
          points={wedge(part)}
          transform="rotate({rim.bearing_of(id).to_degrees()})"
          role="img"
          aria-label={words.height(part)}
          tabindex={if id == @current { 0 } else { -1 }}
          on.focus={(@current, @is_focused) = (id, true)}
          on.blur={@is_focused = false}
          on.pointerenter={@pointed_at = id}
          on.pointerleave={@pointed_at = none}
        />
      }
      place = space.limited(space.at_height(scene.body.at, 0.0), 44.0)
      <path
        d="M8 0 L2 1.2 C0 5 -7 4 -8 0 C-7 -4 0 -5 2 -1.2 Z"
        transform="translate({place.x} {place.y}) rotate({scene.body.heading.to_degrees()})"
      />
    </g>
  </svg>
  if @shown is some(id) {
    <p class="reading" role="tooltip">{words.height(scene.rim.parts[id])}</p>
  }
}
