// The brass rings of the junctions, and the wooden spools with their yarn.
import gpu
import graphics as g
import shading {
  Quad, Rgb, Rgba, Vec2, abs, direction, fract, mix, noise, rgb, saturate, sin, smoothstep, sqrt,
  vec2,
}
import ../bench { Kind }
import ../machine { Machine }
import ../spool
import ../yarn { Yarn }
import ./light

// A spool's yarn is drawn from a sample of its stitches, from the hub outward.
const layer_count = 125
const hub_radius: F32 = 12
const full_radius: F32 = 49.5

// `fill` runs from 0 to 1, and a spool's layers start at `first_layer`.
data Fitting { kind: Kind, at: Vec2, fill: F32, first_layer: i32 }

pub type Fittings { items: gpu.Buffer<Fitting>, layers: gpu.Buffer<Yarn> }

pub fn Fittings.new(works: Machine) -> Fittings {
  var items = List<Fitting>(), layers: List<Yarn> = [:cream]
  for id, node in works.bench.nodes {
    held = works.stock.spools[id].stitches
    items.push(Fitting {
      kind: node.kind,
      at: node.at,
      fill: F32(held.size) / spool.capacity,
      first_layer: i32(layers.size),
    })

    if held.is_empty() { continue }
    for k in 1..=layer_count {
      layers.push(held[min(k * spool.capacity / layer_count, held.size) - 1])
    }
  }

  Fittings { items: gpu.Buffer.of(items), layers: gpu.Buffer.of(layers) }
}

// The beads run over a spool's flange, and under its yarn and the rings. So there are two draws.
pub fn Fittings.draw_under(self, edit pass: g.RenderPass, pixel_size: F32) {
  pass.draw_quads(
    @items,
    :premultiplied,
    item => item.quad(),
    (pixel, item) => {
      if item.kind == :spool {
        flange(item, pixel.position_2d() - item.at, pixel_size)
      } else {
        none
      }
    },
  )
}

pub fn Fittings.draw_over(self, edit pass: g.RenderPass, pixel_size: F32) {
  pass.draw_quads(
    @items,
    :premultiplied,
    item => item.quad(),
    (pixel, item) => {
      offset = pixel.position_2d() - item.at
      if item.kind == :spool {
        @winding(item, offset, pixel_size)
      } else {
        ring(item.kind, offset, pixel_size)
      }
    },
  )
}

fn Fitting.quad(self) -> Quad {
  Quad.square(@at, if @kind == :spool { 76 } else { 30 })
}

// A spool turns one way as it fills, and back as it empties.
fn Fitting.turned(self, offset: Vec2) -> Vec2 { offset.rotate(direction(@fill * -40 + @at.x)) }

fn ring(kind: Kind, offset: Vec2, pixel_size: F32) -> Rgba {
  across = (offset.length() - 15) / 4
  metal = if kind == :exit { rgb(0.5, 0.55, 0.62) } else { light.brass }
  lit = light.polished(metal, offset.normalize_or_zero() * across)
  shadow = smoothstep(8, 1, abs((offset - light.shadow_direction * 3).length() - 15)) * 0.6
  light.over_shadow(lit, light.coverage(abs(across) * 4 - 4, pixel_size), shadow)
}

// A birch disk with six holes in it.
fn flange(item: Fitting, offset: Vec2, pixel_size: F32) -> Rgba {
  on_disk = item.turned(offset)
  from_hole = direction((fract(on_disk.y.atan2(on_disk.x) / 1.0472) - 0.5) * 1.0472)
      * offset.length()
    - vec2(33, 0)
  outside = max(offset.length() - Kind.spool.radius, 10 - from_hole.length())
  bevel = smoothstep(-3.5, 0, offset.length() - Kind.spool.radius)
    * offset.normalize_or_zero().dot(light.shadow_direction)
  lit = birch(on_disk) * ((1 - bevel * 0.65) * (0.7 + 0.3 * smoothstep(0, -2, outside)))
  shadow =
    smoothstep(12, -8, (offset - light.shadow_direction * 8).length() - Kind.spool.radius) * 0.65
  light.over_shadow(lit, light.coverage(outside, pixel_size), shadow)
}

fn birch(at: Vec2) -> Rgb {
  rgb(0.3, 0.17, 0.075).mix(rgb(0.44, 0.28, 0.14), noise(at * vec2(0.03, 0.45)))
}

// The area of the yarn is in proportion to its stitches, and the newest are on the outside.
fn Fittings.winding(self, item: Fitting, offset: Vec2, pixel_size: F32) -> Rgba {
  (radius, on_disk) = (offset.length(), item.turned(offset))
  edge = sqrt(mix(hub_radius.powi(2), full_radius.powi(2), item.fill))
  shadow = smoothstep(5, -2, (offset - light.shadow_direction * 2.5).length() - edge) * 0.6
  hub = birch(on_disk)
    * (0.1 + 1.3 * smoothstep(3, 4.5, radius) * smoothstep(hub_radius + 1, hub_radius - 2, radius))
  if item.fill == 0 {
    return light.over_shadow(hub, light.coverage(radius - edge, pixel_size), shadow)
  }

  share = (radius.powi(2) - hub_radius.powi(2)) / (full_radius.powi(2) - hub_radius.powi(2))
  color =
    @layers.items()[item.first_layer + (share * layer_count).to_int_clamped(0, layer_count - 1)]
  wool = light.dye(color)
    * (strands(on_disk, pixel_size) * (0.6 + 0.4 * smoothstep(0, 4, edge - radius)))
  lit = (wool * (1 - offset.dot(light.shadow_direction) * 0.006)).mix(
    hub,
    light.coverage(radius - hub_radius, pixel_size),
  )
  light.over_shadow(lit, light.coverage(radius - edge, pixel_size), shadow)
}

// The light on a spiral of twisted yarn.
fn strands(at: Vec2, pixel_size: F32) -> F32 {
  angle = at.y.atan2(at.x)
  coil = abs(sin(at.length() * 0.85 + angle / 2))
  twist = sin(angle * 46 + at.length() * 3) * smoothstep(1.2, 0.5, pixel_size)
  0.5 + coil * (0.5 + twist * 0.14) + (noise(at * 0.22) - 0.5) * 0.3
}
