// A pair of knitting needles, which lie along the row that's being worked.
import gpu
import graphics as g
import shading { Quad, Rgba, Vec2, direction, mix, rgb, saturate, sin, smoothstep, sqrt, vec2 }
import ./light

data Needle { tip: Vec2, knob: Vec2 }

// They cross at `at`, and click in time with the stitches, so they're still during a stall.
pub fn draw(edit pass: g.RenderPass, at: Vec2, knitted: Int, pixel_size: F32) {
  beat = F32(knitted % 3770) / 12
  pair = [needle(at, -1, sin(beat)), needle(at, 1, sin(beat + 2))]
  pass.draw_quads(
    gpu.Buffer.of(pair),
    :premultiplied,
    shown => Quad.stroke(shown.tip, shown.knob, 24),
    (pixel, shown) => shown.color_at(pixel.position_2d(), pixel_size),
  )
}

fn needle(crossing: Vec2, side: F32, swing: F32) -> Needle {
  outward = direction(0.075 + swing * 0.018) * vec2(side, 1)
  middle = crossing + outward * (swing * 6) - vec2(0, 10)
  Needle { tip: middle - outward * 62, knob: middle + outward * 250 }
}

// The way to a point from the needle's axis, and the needle's radius there.
fn Needle.section(self, at: Vec2) -> (Vec2, F32) {
  if (at - @knob).length() < 9.5 { return (at - @knob, 8.5) }
  along = saturate((at - @tip).dot(@knob - @tip) / (@knob - @tip).length_squared())
  (at - @tip.mix(@knob, along), mix(0.8, 3.8, smoothstep(0, 0.12, along)))
}

fn Needle.color_at(self, at: Vec2, pixel_size: F32) -> Rgba {
  (offset, radius) = @section(at)
  wood = if radius > 8 { rgb(0.45, 0.04, 0.03) } else { rgb(0.6, 0.3, 0.1) }
  lit = light.polished(wood, offset / radius)
  (shadow_offset, shadow_radius) = @section(at - light.shadow_direction * 7)
  shadow = smoothstep(4, -3, shadow_offset.length() - shadow_radius) * 0.5
  light.over_shadow(lit, light.coverage(offset.length() - radius, pixel_size), shadow)
}
