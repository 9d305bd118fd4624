// A magnifying glass, with a brass rim and an ebony handle.
import gpu
import graphics as g
import shading { Quad, Rgb, Rgba, Vec2, abs, rgb, saturate, smoothstep, sqrt, white }
import ../loupe { Loupe, radius }
import ./light

const rim_width: F32 = 5
const handle_end: F32 = radius + 135

// `seen` is a picture of what the glass is looking at.
pub fn draw(edit pass: g.RenderPass, glass: Loupe, seen: g.Texture, pixel_size: F32) {
  pass.draw_quads(
    gpu.Buffer.of([glass]),
    :premultiplied,
    shown => Quad.stroke(shown.at, shown.at + shown.handle * 140, radius + 35),
    (pixel, shown) => color_at(pixel.position_2d() - shown.at, shown.handle, seen, pixel_size),
  )
}

fn color_at(offset: Vec2, handle: Vec2, seen: g.Texture, pixel_size: F32) -> Rgba {
  (from_grip, grip_radius) = grip_section(offset, handle)
  across_rim = offset.normalize_or_zero() * ((offset.length() - radius) / rim_width)
  is_ferrule = offset.length() < radius + 32
  grip = light.polished(
    if is_ferrule { light.brass } else { rgb(0.035, 0.025, 0.025) },
    from_grip / grip_radius,
  )
  lit = grip
    .mix(
      light.polished(light.brass, across_rim),
      light.coverage(offset.length() - radius - rim_width, pixel_size),
    )
    .mix(
      through_glass(offset / radius, seen),
      light.coverage(offset.length() - radius + rim_width, pixel_size),
    )
  shadow = smoothstep(14, -8, distance(offset - light.shadow_direction * 10, handle)) * 0.6
  light.over_shadow(lit, light.coverage(distance(offset, handle), pixel_size), shadow)
}

// The way to a point from the handle's axis, and the handle's radius there.
fn grip_section(offset: Vec2, handle: Vec2) -> (Vec2, F32) {
  along = shading.clamp(offset.dot(handle), 0, handle_end)
  (offset - handle * along, 7 + smoothstep(radius + 20, handle_end, along) * 6)
}

fn distance(offset: Vec2, handle: Vec2) -> F32 {
  (from_grip, grip_radius) = grip_section(offset, handle)
  min(offset.length() - radius - rim_width, from_grip.length() - grip_radius)
}

// The glass bulges in the middle, darkens at its edge, and catches the lamp. `at` is in radii.
fn through_glass(at: Vec2, seen: g.Texture) -> Rgb {
  bent = at * (0.86 + at.length_squared() * 0.14)
  gleam = smoothstep(0.08, 0, abs(at.length() - 0.86))
    * saturate(-at.dot(light.shadow_direction) * 6 - 4.2)
  seen.sample(bent / 2 + 0.5).rgb() * sqrt(saturate(1.05 - at.length_squared().powi(3)))
    + white * (gleam * 0.12)
}
