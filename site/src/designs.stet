// The ready-made designs, each a picture in the piece's own units. A design never changes. It's
// only where a chart starts from, and the chart is what gets painted.
import shading { Vec2, abs, cos, floor, fract, random, sin, vec2 }
import ./piece { Piece }
import ./yarn { Yarn }

pub table Design | label: Str {
  fox            | "Fox"
  sunrise        | "Sunrise"
  sheep          | "Sheep"
  stripes        | "Plain stripes"
}

// The color of each stitch of a piece, in the order of knitting.
pub fn Design.stitches(self, shape: Piece) -> List<Yarn> {
  shape.cells.map(cell => {
    at = shape.outline.local(shape.outline.center_of(cell))
    match self {
      :fox => fox(at)
      :sunrise => sunrise(at)
      :sheep => sheep(at)
      :stripes => stripes(at)
    }
  })
}

fn is_in_oval(at: Vec2, center: Vec2, radii: Vec2) -> Bool { ((at - center) / radii).length() < 1 }

// The corners have to run clockwise.
fn is_in_triangle(at: Vec2, a: Vec2, b: Vec2, c: Vec2) -> Bool {
  (b - a).cross(at - a) > 0 and (c - b).cross(at - b) > 0 and (a - c).cross(at - c) > 0
}

// Runs from 0 at each whole number up to 0.5 between them.
fn zigzag(x: F32) -> F32 { abs(fract(x + 0.5) - 0.5) }

// The way to a point from the nearest of a set of scattered dots, which are `spacing` apart.
fn from_dot(at: Vec2, spacing: F32) -> Vec2 {
  square = (at / spacing).map(floor)
  seed = (square.x * 2 + square.y * 200).to_int_clamped()
  at - (square + vec2(random(seed), random(seed + 1)) * 0.6 + 0.2) * spacing
}

// Narrow stripes use up whichever colors come out of the old sweater first.
fn ribbing(at: Vec2, colors: [Yarn]) -> Yarn {
  from_edge = if at.y < 0.5 { piece.neck_distance(at) } else { piece.hem_y - at.y }
  colors[(from_edge * 50).to_int_clamped(0, 99) % colors.size]
}

// ## A fox in front of the moon

fn fox(at: Vec2) -> Yarn {
  if piece.is_ribbing(at) {
    return ribbing(at, [:moss, :cream, :moss, :indigo, :gold, :cream])
  }

  if fox_face(vec2(abs(at.x), at.y)) is some(color) { return color }
  if is_in_oval(at, vec2(0, 0.76), vec2(0.46, 0.46)) { return :gold }
  if is_in_oval(at, vec2(0, 0.76), vec2(0.49, 0.49)) { return :cream }

  snow_line = 1.55 + cos(at.x * 7) * 0.025
  if at.y > snow_line { return :cream }
  boughs = (at.y - 1.27 - cos(at.x * 9) * 0.04) * 1.2 + fract(at.y * 14) * 0.13
  if zigzag(at.x * 5.5) < boughs - 0.06 { return :moss }
  if at.y > 1.3 + zigzag(at.x * 30) * 0.12 { return :sky }
  star = from_dot(at, 0.13).abs()
  if star.x.sqrt() + star.y.sqrt() < 0.19 { :cream } else { :indigo }
}

// The face is the same on both sides, so this is only its right half.
fn fox_face(at: Vec2) -> Yarn? {
  if is_in_oval(at, vec2(0, 1.1), vec2(0.055, 0.042)) { return :indigo }
  if is_in_oval(at, vec2(0.15, 0.835), vec2(0.011, 0.011)) { return :cream }
  if is_in_oval(at, vec2(0.16, 0.85), vec2(0.033, 0.04)) { return :indigo }

  is_head = is_in_oval(at, vec2(0, 0.84), vec2(0.35, 0.26)) and at.y < 0.88
    or is_in_triangle(at, vec2(-0.01, 0.66), vec2(0.43, 0.88), vec2(-0.01, 1.16))
  if is_head {
    return if is_in_oval(at, vec2(0.33, 1.08), vec2(0.29, 0.3)) { :cream } else { :madder }
  }

  if is_in_triangle(at, vec2(0.16, 0.62), vec2(0.295, 0.46), vec2(0.29, 0.72)) { return :cream }
  if is_in_triangle(at, vec2(0.05, 0.62), vec2(0.35, 0.33), vec2(0.34, 0.82)) {
    return if at.y < 0.43 { :indigo } else { :madder }
  }

  none
}

// ## The sun rising over mountains and the sea

fn sunrise(at: Vec2) -> Yarn {
  if piece.is_ribbing(at) { return ribbing(at, [:madder, :indigo, :madder, :sky]) }
  if at.y > 1.14 { return waves(at) }
  if at.y > 1.07 + sin(at.x * 9) * 0.035 { return :moss }

  ridge = 0.74 + zigzag(at.x * 1.35 + 0.5) * 0.6 + zigzag(at.x * 7) * 0.04
  if at.y > ridge {
    return if at.y < 0.84 + zigzag(at.x * 14) * 0.08 { :sky } else { :indigo }
  }

  from_sun = at - vec2(0, 0.76)
  if from_sun.length() < 0.24 { return :madder }
  if from_sun.length() < 0.28 { return :cream }
  ray = zigzag(from_sun.x.atan2(-from_sun.y) * 2.2)
  if ray < 0.15 { :gold } else if ray > 0.41 { :madder } else { :cream }
}

// Rows of scallops, each of which overlaps the row above.
fn waves(at: Vec2) -> Yarn {
  for row in reverse 0..8 {
    from_center = vec2(zigzag(at.x * 4 + F32(row) / 2) / 4, at.y - 1.24 - F32(row) * 0.075)
    radius = from_center.length()
    if radius < 0.135 {
      return if fract(radius * 22) < 0.4 { :sky } else if radius > 0.122 { :indigo } else { :cream }
    }
  }

  :indigo
}

// ## A sheep in a meadow

fn sheep(at: Vec2) -> Yarn {
  if piece.is_ribbing(at) { return ribbing(at, [:madder, :madder, :madder, :gold]) }
  if sheep_body(at) is some(color) { return color }
  if at.y > 1.02 + sin(at.x * 3 + 1) * 0.07 {
    flower = from_dot(at, 0.15).length()
    return if flower < 0.014 { :gold } else if flower < 0.034 { :cream } else { :moss }
  }

  if at.y > 0.76 + zigzag(at.x * 0.75 + 0.5) * 0.8 { return :indigo }
  from_sun = at - vec2(-0.33, 0.38)
  if from_sun.length() < 0.13 + zigzag(from_sun.x.atan2(from_sun.y) * 1.91) * 0.12 { return :gold }
  cloud = from_dot(at * vec2(0.4, 1), 0.2)
  if cloud.length() < 0.06 - zigzag(at.x * 11) * 0.02 and cloud.y < 0.015 { :cream } else { :sky }
}

fn sheep_body(at: Vec2) -> Yarn? {
  face = vec2(abs(at.x - 0.24), at.y)
  if is_in_oval(face, vec2(0.04, 0.72), vec2(0.07, 0.055)) { return :cream }
  if is_in_oval(face, vec2(0.047, 0.83), vec2(0.016, 0.018)) { return :cream }
  if is_in_oval(face, vec2(0, 0.86), vec2(0.105, 0.145)) { return :indigo }
  if is_in_oval(face, vec2(0.14, 0.79), vec2(0.075, 0.032)) { return :indigo }

  fleece = (at - vec2(-0.04, 0.98)) / vec2(0.38, 0.27)
  if fleece.length() < 0.92 + abs(sin(fleece.x.atan2(fleece.y) * 7)) * 0.11 {
    curl = from_dot(at, 0.12)
    return if abs(curl.length() - 0.024) < 0.006 and curl.y > -0.01 { :gold } else { :cream }
  }

  is_leg = abs(abs(abs(at.x + 0.04) - 0.17) - 0.05) < 0.024 and 1.1 < at.y < 1.4
  if is_leg { :indigo } else { none }
}

// ## Stripes, to paint over

fn stripes(at: Vec2) -> Yarn {
  if piece.is_ribbing(at) { return :moss }
  if at.y < 0.25 { return :sky }
  if at.y < 0.43 { return :gold }
  if fract(at.y * 7) < 0.56 { :indigo } else if fract(at.y * 3.5) < 0.88 { :cream } else { :madder }
}
