// The marks that are drawn in light over the table, to show what the pointer would do.
import gpu
import graphics as g
import shading { Quad, Rgb, Rgba, Vec2, abs, rgb, smoothstep }
import ../brush
import ../world { World }
import ./light

data Ring { at: Vec2, radius: F32, color: Rgb }

pub fn draw(edit pass: g.RenderPass, state: World, pixel_size: F32) {
  pass.draw_quads(
    gpu.Buffer.of(pointer_rings(state)),
    :premultiplied,
    ring => Quad.square(ring.at, ring.radius + 16),
    (pixel, ring) => ring.color_at(pixel.position_2d() - ring.at, pixel_size),
  )
}

fn pointer_rings(state: World) -> List<Ring> {
  (at, paint) = (state.hand.at else return [], state.hand.brush)
  if not brush.is_on_chart(at) { return [] }
  [Ring { at, radius: paint.width.radius, color: light.dye(paint.color).mix(rgb(1, 1, 1), 0.25) }]
}

fn Ring.color_at(self, offset: Vec2, pixel_size: F32) -> Rgba {
  from_line = abs(offset.length() - @radius)
  glow = (@color * (smoothstep(14, 0, from_line).powi(3) * 0.2)).with_alpha(0)
  glow.mix(@color.opaque(), light.coverage(from_line - pixel_size * 1.1, pixel_size))
}
