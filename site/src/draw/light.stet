// The colors and the light that all of the picture shares.
import shading { Rgb, Rgba, Vec2, black, rgb, saturate, smoothstep, sqrt, srgb, vec2 }
import ../yarn { Yarn }

// The lamp is above and to the left, so shadows fall this way.
pub const shadow_direction = vec2(0.5, 0.85)

const dyes: [Rgb; _] = [
  srgb(Yarn.indigo.hex),
  srgb(Yarn.cream.hex),
  srgb(Yarn.madder.hex),
  srgb(Yarn.gold.hex),
  srgb(Yarn.moss.hex),
  srgb(Yarn.sky.hex),
]

pub fn dye(color: Yarn) -> Rgb { dyes[Int(color)] }

pub const brass = rgb(0.7, 0.42, 0.11)

// The green of what's about to be done.
pub const welcome = rgb(0.45, 0.95, 0.75)

// How a rounded, shiny thing looks. `tilt` is 0 where it faces up, and 1 long at its edge.
pub fn polished(color: Rgb, tilt: Vec2) -> Rgb {
  facing =
    saturate(sqrt(saturate(1 - tilt.length_squared())) * 0.75 - tilt.dot(shadow_direction) * 0.65)
  color * (0.12 + facing.powi(3) * 0.85) + rgb(1, 0.9, 0.7) * (facing.powi(40) * 0.6)
}

// How much of a pixel a shape covers, given the distance to its edge, which is negative inside.
pub fn coverage(distance: F32, pixel_size: F32) -> F32 {
  smoothstep(pixel_size * 0.7, pixel_size * -0.7, distance)
}

// Lays a color over a shadow, so that one draw does both. The result is premultiplied.
pub fn over_shadow(color: Rgb, covered: F32, shadow: F32) -> Rgba {
  black.with_alpha(shadow).mix(color.opaque(), covered)
}
