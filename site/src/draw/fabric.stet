// Knitted fabric. From afar it's soft cloth with folds, and up close each stitch is a V of yarn.
import gpu
import graphics as g
import shading {
  Quad, Rgb, Rgba, Vec2, abs, cos, floor, fract, mix, noise, random, saturate, sin, smoothstep,
  sqrt, transparent, vec2,
}
import ../piece { Outline, Piece, stitch_size }
import ../yarn { Yarn }
import ./light
import ./paper

// A piece as the GPU has it. `places` has each cell's place in the order of knitting, or -1. It has
// an empty border, since a lookup beyond its edge finds the nearest cell.
pub type Fabric { pub readonly outline: Outline, places: g.Grid<i32>, colors: gpu.Buffer<Yarn> }

pub fn Fabric.new(shape: Piece) -> Fabric {
  (width, height) = (Int(shape.outline.columns) + 2, Int(shape.outline.rows) + 2)
  var cells = List.filled(width * height, i32(-1))
  for place, cell in shape.cells { cells[(cell.row + 1) * width + cell.column + 1] = i32(place) }
  var places = g.Grid.filled(g.Extent(width), g.Extent(height), i32(-1))
  places.cells = gpu.Buffer.of(cells)
  Fabric { outline: shape.outline, places, colors: gpu.Buffer.of([]) }
}

// Sets the color of each stitch, in the order of knitting.
pub fn Fabric.dye(edit self, colors: [Yarn]) { @colors = gpu.Buffer.of(colors) }

// The place of the stitch in the cell that holds `at`, which is measured in stitches.
fn Fabric.place_at(self, at: Vec2) -> i32 {
  @places.at(floor(at.x + 1).to_int_clamped(0, 999), floor(at.y + 1).to_int_clamped(0, 999))
}

// Four samples in each pixel keep the stitches from shimmering when they're about as small as it
// is.
fn Fabric.sample_point(self, at: Vec2, sample: Int, pixel_size: F32) -> Vec2 {
  offset = shading.direction(F32(sample) * 1.571 + 0.46) * (pixel_size * 0.4)
  (at + offset - @outline.top_left) / stitch_size
}

// ## The knitting

// Draws the first `size` stitches of the piece.
pub fn Fabric.draw(self, edit pass: g.RenderPass, shape: Piece, size: Int, pixel_size: F32) {
  if size <= 0 { return }
  (count, top) = (i32(size), shape.position(size - 1).y)
  pass.draw_quads(
    gpu.Buffer.of([@outline]),
    :premultiplied,
    outline => Quad.rectangle(outline.top_left + outline.size() / 2, outline.size() + 60, 0),
    (pixel, _) => @color_at(pixel.position_2d(), count, top, pixel_size),
  )
}

fn Fabric.color_at(self, at: Vec2, count: i32, top: F32, pixel_size: F32) -> Rgba? {
  local = @outline.local(at)
  if @outline.distance(local) > 0.12 { return none }

  var wool = transparent
  for k in 0..4 {
    wool += @stitch_at(@sample_point(at, k, pixel_size), count, pixel_size) / 4
  }

  lit = wool.rgb() * drape(@outline, local)
  lit.with_alpha(mix(@shadow_at(at, top), 1, wool.a))
}

fn Fabric.shadow_at(self, at: Vec2, top: F32) -> F32 {
  cast_from = at - light.shadow_direction * 7
  outside = @outline.distance(@outline.local(cast_from)) * @outline.size().x / 2
  smoothstep(12, -8, max(outside, top + 6 - cast_from.y)) * 0.6
}

fn Fabric.stitch_at(self, at: Vec2, count: i32, pixel_size: F32) -> Rgba {
  // A stitch dips in the middle, into the one below it. `side` runs from 0 there to 1 at its edges.
  side = abs(fract(at.x) * 2 - 1)
  height = at.y + (side - 0.5) * 0.85
  place = @place_at(vec2(at.x, height))
  if not 0 <= place < count { return transparent }

  leg = vec2(side * 2 - 1, fract(height) * 2 - 1)
  plump = sqrt(saturate(1 - leg.x.powi(2) * 0.85 - leg.y.powi(4) * 0.75))
  plies = sin(leg.y * 5 + leg.x * 7) * 0.07
  relief = mix(0.88, 0.18 + plump * (0.95 + plies - leg.y * 0.1), smoothstep(1.5, 0.5, pixel_size))
  heather = 0.86 + random(place) * 0.28
  (light.dye(@colors.items()[place]) * (relief * heather)).opaque()
}

// How much light the cloth catches, as it rounds off at its edges and lies in folds and ribs.
fn drape(outline: Outline, at: Vec2) -> F32 {
  slope = (loft(outline, at + light.shadow_direction * 0.012) - loft(outline, at)) / 0.012
  stitches_across = at.x * F32(outline.columns) / 2
  is_ribbed = outline.shape == :sweater and piece.is_ribbing(at)
  ribs = if is_ribbed { 0.85 + cos(stitches_across * 1.571) * 0.4 } else { 1 }
  edge = 0.62 + 0.38 * smoothstep(0, 0.07, thickness(outline, at))
  shading.clamp(1 + slope * 0.55, 0.45, 1.3) * edge * ribs
}

// How far a point is from an edge, or from the crease where a sleeve lies against the body.
fn thickness(outline: Outline, at: Vec2) -> F32 {
  inside = -outline.distance(at)
  if outline.shape == :scarf { return inside * 2 }
  crease = abs(piece.sleeve_distance(at)) + smoothstep(0.9, 0.35, at.y) * 0.08
  min(inside, crease)
}

// How far the cloth stands off the table.
fn loft(outline: Outline, at: Vec2) -> F32 {
  folds = noise(vec2(at.x * 5 + abs(at.x) * at.y * 1.5, at.y * 2.2 - abs(at.x) * 2.5))
  smoothstep(-0.08, 0.14, thickness(outline, at)) * 0.06 + folds * 0.07
}

// ## The chart

// `first` has each color's first place with no yarn. From there on its squares are striped pink.
pub data Shortfall {
  first: [i32; yarn.color_count] = [piece.old_size; yarn.color_count],
  time: F32 = 0,
}

const alarm = shading.rgb(1, 0.11, 0.39)

// Draws every stitch as a square of pastel, for the knitting to cover as it grows.
pub fn Fabric.draw_chart(self, edit pass: g.RenderPass, short: Shortfall, pixel_size: F32) {
  pass.draw_quads(
    gpu.Buffer.of([@outline]),
    :premultiplied,
    outline => Quad.rectangle(outline.top_left + outline.size() / 2, outline.size() + 8, 0),
    (pixel, _) => @chart_at(pixel.position_2d(), short, pixel_size),
  )
}

fn Fabric.chart_at(self, at: Vec2, short: Shortfall, pixel_size: F32) -> Rgba {
  var wash = transparent
  for k in 0..4 {
    wash += @square_at(@sample_point(at, k, pixel_size), short) / 4
  }

  grain = 0.85 + noise(at * vec2(0.5, 0.12) + at.y * 0.3) * 0.3
  tinted =
    (wash * grain).rgb().mix(paper.chalk * wash.a, paper.ruling(at, pixel_size)).with_alpha(wash.a)
  outside = @outline.distance(@outline.local(at)) * @outline.size().x / 2
  tinted.mix(paper.chalk.opaque(), light.coverage(abs(outside - 0.4) - 0.5, pixel_size) * 0.7)
}

fn Fabric.square_at(self, at: Vec2, short: Shortfall) -> Rgba {
  place = @place_at(at)
  if place < 0 { return transparent }
  color = @colors.items()[place]
  is_alarmed = place >= short.first[Int(color)] and fract((at.x + at.y) / 9 - short.time) < 0.25
  (if is_alarmed { alarm } else { paper.color.mix(light.dye(color), 0.29) }).opaque()
}

// ## The mark of a Fill or a Swap

// Marks the stitches that have another color in `preview`. They light up, with a green edge and
// green dots that stand still, so they can't be taken for the stripes of a shortage.
pub fn Fabric.draw_mark(self, edit pass: g.RenderPass, preview: gpu.Buffer<Yarn>, pixel_size: F32) {
  pass.draw_quads(
    gpu.Buffer.of([@outline]),
    :premultiplied,
    outline => Quad.rectangle(outline.top_left + outline.size() / 2, outline.size() + 8, 0),
    (pixel, _) => @mark_at(pixel.position_2d(), preview.items(), pixel_size),
  )
}

// The edge and the dots are measured in pixels, so they're as plain at any zoom.
fn Fabric.mark_at(self, at: Vec2, preview: [Yarn], pixel_size: F32) -> Rgba {
  from_dot = (at / (pixel_size * 9)).map(x => fract(x) - 0.5).length() * 9
  var mark = transparent
  for k in 0..4 {
    sample = @sample_point(at, k, pixel_size)
    if not @is_marked(sample, preview) { continue }
    aside = shading.direction(F32(k) * 1.571) * (pixel_size * 1.5 / stitch_size)
    is_inside = @is_marked(sample + aside, preview) and @is_marked(sample - aside, preview)
    glow = (light.dye(@colors.items()[@place_at(sample)]) * 0.4).with_alpha(0)
    mark += glow.mix(
      light.welcome.opaque(),
      if is_inside { light.coverage(from_dot - 1.5, 1) } else { 1 },
    )
  }

  mark / 4
}

fn Fabric.is_marked(self, at: Vec2, preview: [Yarn]) -> Bool {
  place = @place_at(at)
  place >= 0 and preview[place] != @colors.items()[place]
}
