// The linen threads, and the beads that run along them.
import gpu
import graphics as g
import shading { Quad, Rgba, Vec2, abs, fract, rgb, saturate, sin, smoothstep, sqrt, white }
import ../beads { Bead }
import ../curve { Curve }
import ./light

// A short straight piece of a thread. `along` is how far its start is from the thread's.
pub data Segment { from: Vec2, to: Vec2, along: F32 }

pub fn segments(line: Curve) -> List<Segment> {
  count = line.points.size - 1
  List.filled_by(count, k => Segment {
    from: line.points[k],
    to: line.points[k + 1],
    along: line.length * F32(k) / F32(count),
  })
}

const half_width: F32 = 6

pub fn Segment.quad(self) -> Quad {
  half = (@to - @from) * 0.515
  Quad {
    center: @from.mix(@to, 0.5),
    across: half,
    down: half.normalize_or_zero().perpendicular() * half_width,
  }
}

// A pixel's distance along the whole thread, and to one side of it.
pub fn Segment.local(self, uv: Vec2) -> Vec2 {
  shading.vec2(@along + uv.x * (@to - @from).length(), (uv.y * 2 - 1) * half_width)
}

pub fn draw(edit pass: g.RenderPass, pieces: gpu.Buffer<Segment>, pixel_size: F32) {
  pass.draw_quads(
    pieces,
    :premultiplied,
    piece => piece.quad(),
    (pixel, piece) => twine(piece.local(pixel.uv), pixel_size),
  )
}

// An arrowhead every so often shows which way the thread runs.
fn twine(at: Vec2, pixel_size: F32) -> Rgba {
  to_tip = (1 - fract(at.x / 80 + 0.1)) * 80
  radius = if to_tip < 9 { 1 + to_tip * 0.36 } else { 1 }
  twist = sin(at.x * 1.6 + at.y * 2.5) * 0.25 * smoothstep(1.6, 0.6, pixel_size)
  linen = rgb(0.34, 0.27, 0.19) * (1 + twist)
  light.over_shadow(
    linen,
    light.coverage(abs(at.y) - radius, pixel_size),
    smoothstep(half_width, 0, abs(at.y)) * 0.3,
  )
}

pub fn draw_beads(edit pass: g.RenderPass, shown: gpu.Buffer<Bead>, pixel_size: F32) {
  pass.draw_quads(
    shown,
    :premultiplied,
    bead => Quad.square(bead.at + halo_offset(bead), 16 * bead.size),
    (pixel, bead) => halo(bead, pixel.uv * 2 - 1),
  )
  pass.draw_quads(
    shown,
    :premultiplied,
    bead => Quad.square(bead.at, 4 + pixel_size),
    (pixel, bead) => ball(bead, pixel.position_2d() - bead.at, pixel_size),
  )
}

fn halo_offset(bead: Bead) -> Vec2 { light.shadow_direction * (6 * (1 - bead.glow)) }

// A wanted bead lights the table beneath it, and a spare one shades it.
fn halo(bead: Bead, offset: Vec2) -> Rgba {
  strength = smoothstep(1, 0, offset.length()).powi(2)
  glow = light.dye(bead.color).mix(rgb(1, 0.7, 0.35), 0.35) * (strength * bead.glow * 0.038)
  glow.with_alpha(strength * (1 - bead.glow) * 0.08)
}

fn ball(bead: Bead, offset: Vec2, pixel_size: F32) -> Rgba {
  radius = (3.2 + bead.lift * 0.5) * bead.size
  surface = offset / radius
  facing =
    sqrt(saturate(1 - surface.length_squared())) * 0.75 - surface.dot(light.shadow_direction) * 0.4
  glint = smoothstep(0.45, 0.05, (surface + light.shadow_direction * 0.42).length())
  lit = light.dye(bead.color) * (
    (0.4 + max(facing, 0)) * (0.72 + bead.lift * 0.22 + bead.glow * 0.1)
  ) + white * (glint * 0.3)
  lit.opaque() * light.coverage(offset.length() - radius, pixel_size)
}
