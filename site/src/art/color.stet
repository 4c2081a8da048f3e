// Red, green and blue, each from 0 to 255.
pub data Color { r: F64, g: F64, b: F64 }
pub Color is vector

pub const mist = rgb(244, 226, 196)
pub const deep_water = rgb(16, 62, 66)

pub fn rgb(r: F64, g: F64, b: F64) -> Color { Color { r, g, b } }

pub fn Color.mix(self, other: Color, share: F64) -> Color {
  self + (other - self) * share.clamp(0.0, 1.0)
}

// Shade is a little warm, from the light that comes up off the straw.
pub fn Color.shaded(self, depth: F64) -> Color { @mix(rgb(@r * 0.8, @g * 0.75, @b * 0.7), depth) }

// Browsers remember the colors that they have parsed, so fewer different ones paint faster.
fn channel(value: F64) -> Int { (value / 5.0).round().to_int_clamped(0, 51) * 5 }

pub fn Color.css(self) -> Text { "rgb({channel(@r)},{channel(@g)},{channel(@b)})" }

pub fn Color.faded(self, opacity: F64) -> Text {
  "rgba({channel(@r)},{channel(@g)},{channel(@b)},{opacity.clamp(0.0, 1.0).to_fixed(3)})"
}

// A number from 0 to 1 that looks random, but is the same for the same two numbers in every frame.
pub fn scatter(number: Int, salt: F64) -> F64 {
  ((F64(number) * 12.9898 + salt * 78.233).sin() * 43758.5453).floor_mod(1.0)
}
