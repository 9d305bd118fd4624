// The sheet of dark squared paper that the new pattern is charted on.
import gpu
import graphics as g
import shading { Quad, Rgb, Rgba, Vec2, abs, fract, noise, rgb, smoothstep, vec2 }
import ../piece
import ./light

pub const color = rgb(0.014, 0.019, 0.026)
pub const chalk = rgb(0.5, 0.52, 0.52)

const center = vec2(1552, 316)
const half_size = vec2(276, 306)

pub fn draw(edit pass: g.RenderPass, pixel_size: F32) {
  pass.draw_quads(
    gpu.Buffer.of([center]),
    :premultiplied,
    middle => Quad.rectangle(middle, half_size * 2 + 40, 0),
    (pixel, _) => color_at(pixel.position_2d(), pixel_size),
  )
}

fn distance(at: Vec2) -> F32 {
  outside = (at - center).abs() - half_size
  max(outside.x, outside.y)
}

fn color_at(at: Vec2, pixel_size: F32) -> Rgba {
  mottle = 0.93 + noise(at * 0.012) * 0.1 + noise(at * 0.4) * 0.04
  shade = 1 - (at - center + vec2(160, 140)).length_squared() * 0.0000009
  sheet = color.mix(chalk, ruling(at, pixel_size)) * (mottle * shade)
  shadow = smoothstep(10, -4, distance(at - light.shadow_direction * 4)) * 0.6
  light.over_shadow(sheet, light.coverage(distance(at), pixel_size), shadow)
}

// The paper is ruled every ten stitches, and up close at every stitch.
pub fn ruling(at: Vec2, pixel_size: F32) -> F32 {
  from_corner = at - piece.new_outline.top_left
  tens = lines(from_corner, piece.stitch_size * 10, pixel_size)
  ones = lines(from_corner, piece.stitch_size, pixel_size) * smoothstep(0.7, 0.3, pixel_size)
  max(tens * 0.045, ones * 0.06)
}

fn lines(at: Vec2, spacing: F32, pixel_size: F32) -> F32 {
  to_line = (at / spacing + 0.5).map(x => abs(fract(x) - 0.5)) * spacing
  smoothstep(pixel_size, 0, min(to_line.x, to_line.y))
}
