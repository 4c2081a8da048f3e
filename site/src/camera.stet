// Where the watcher stands, and how a point in the lake gets to a pixel and back.
import math { pi }

import ./space { Point, around, up }
import ./water { usual_depth }

const distance = 250.0
const closest_zoom = 2.2

// `bearing` is from the nest to the eye, and `tilt` is how far the eye looks down.
pub data Camera { bearing: F64 = -pi / 2.0, tilt: F64 = 0.46, zoom: F64 = 1.0 }

// A place on the canvas, in CSS pixels. `scale` is how many of them a centimeter takes up there.
pub data Pixel { x: F64, y: F64, scale: F64 = 1.0 }

// A camera that's been fitted to a canvas, for one frame.
pub data Lens {
  width: F64,
  height: F64,
  eye: Point,
  right: Point,
  upward: Point,
  forward: Point,
  // This is level, and points from the nest to the eye.
  near: Point,
  middle: Pixel,
}

// At the first zoom the camera only half follows the lake's level, so that the nest is seen to
// rise. Close up there's no room for that.
pub fn Camera.lens(self, width: F64, height: F64, level: F64) -> Lens {
  following = space.mix(0.6, 1.0, space.ramp(@zoom, 1.0, closest_zoom))
  focus = up(space.mix(F64(usual_depth), level, following) + 4.0)
  forward = -around(@bearing, @tilt.cos(), @tilt.sin())
  right = around(@bearing + pi / 2.0, 1.0)
  Lens {
    width,
    height,
    eye: focus - forward * distance,
    right,
    upward: right.cross(forward),
    forward,
    near: around(@bearing, 1.0),
    middle: Pixel {
      x: width / 2.0,
      y: height * 0.52,
      scale: @zoom * min(width / 100.0, height / 108.0),
    },
  }
}

pub fn Lens.project(self, place: Point) -> Pixel {
  sight = place - @eye
  scale = @middle.scale * distance / max(sight.dot(@forward), 20.0)
  Pixel {
    x: @middle.x + sight.dot(@right) * scale,
    y: @middle.y - sight.dot(@upward) * scale,
    scale,
  }
}

// The point that's drawn at this pixel, and is as far from the eye as `beside` is.
pub fn Lens.unproject(self, pixel: Pixel, beside: Point) -> Point {
  seen = @project(beside)
  beside + (@right * (pixel.x - seen.x) - @upward * (pixel.y - seen.y)) / seen.scale
}

// The point at this height that's drawn at this pixel. There's none above the horizon.
pub fn Lens.at_height(self, pixel: Pixel, height: F64) -> Point? {
  sight = @unproject(pixel, @eye + @forward * distance) - @eye
  if sight.z > -1.0 { return none }
  @eye + sight * ((height - @eye.z) / sight.z)
}

// Follows a drag of so many pixels, and a pinch.
pub fn Camera.turn(edit self, across: F64, down: F64, scale: F64 = 1.0) {
  @bearing -= across * 0.006
  @tilt = (@tilt + down * 0.004).clamp(0.26, 1.0)
  @zoom = (@zoom * scale).clamp(0.7, closest_zoom)
}
