// The old sweaters, which are there to be unraveled.
import shading { Vec2, abs, floor, fract, vec2 }
import ./designs { Design }
import ./piece { Cell, Piece }
import ./yarn { Yarn }

// `design` is one that the sweater has enough yarn for.
pub table Sweater | label: Str  | design: Design {
  fair_isle       | "Fair Isle" | :fox
  icelandic       | "Icelandic" | :sunrise
  argyle          | "Argyle"    | :sheep
}

// The color of each stitch of a piece, in the order of knitting.
pub fn Sweater.stitches(self, shape: Piece) -> List<Yarn> {
  shape.cells.map(cell => {
    at = shape.outline.local(shape.outline.center_of(cell))
    across = (Int(cell.column) * 2 + 1 - shape.outline.columns).abs() / 2
    match self {
      :fair_isle => fair_isle(at, across, cell.row)
      :icelandic => icelandic(at, across, cell.row)
      :argyle => argyle(at, across, cell.row)
    }
  })
}

// ## Fair Isle

// A motif is the top right quarter of a figure, which is mirrored both ways and repeated.
const star: List<Text> = [
  "..#......",
  "..##....#",
  "..###..#.",
  "#.###....",
  "#.##.####",
  "#.#.####.",
  ".#.####..",
  "#.#.....#",
]

const lozenge: List<Text> = ["#......", "##....#", ".##..#.", "..##...", "#..##.#"]
const peerie: List<Text> = ["....", "#...", ".#.#"]

data Band { motif: List<Text>, ground: Yarn, ink: Yarn }

// From the neck down.
const bands: List<Band> = [
  Band { motif: peerie, ground: :cream, ink: :madder },
  Band { motif: lozenge, ground: :moss, ink: :cream },
  Band { motif: peerie, ground: :gold, ink: :madder },
  Band { motif: lozenge, ground: :sky, ink: :cream },
  Band { motif: peerie, ground: :moss, ink: :sky },
  Band { motif: star, ground: :indigo, ink: :cream },
  Band { motif: peerie, ground: :gold, ink: :madder },
  Band { motif: lozenge, ground: :madder, ink: :gold },
  Band { motif: peerie, ground: :cream, ink: :indigo },
  Band { motif: lozenge, ground: :indigo, ink: :sky },
  Band { motif: peerie, ground: :indigo, ink: :madder },
  Band { motif: peerie, ground: :indigo, ink: :gold },
]

// Each square of a motif is two stitches wide and two rows high. A plain line parts the bands.
fn fair_isle(at: Vec2, across: Int, row: Int) -> Yarn {
  if piece.is_ribbing(at) {
    return if at.y < 0.5 { :moss } else { :indigo }
  }

  var line = row / 2 % bands.sum(band => band.motif.size * 2 + 1)
  for band in bands {
    height = band.motif.size * 2 - 1
    if line < height { return band.color_at((across + 1) / 2, line) }
    if line < height + 2 {
      return if line == height { band.ground } else { :indigo }
    }

    line -= height + 2
  }

  panic("the line is within one repeat of the bands")
}

fn Band.color_at(self, square: Int, line: Int) -> Yarn {
  marks = @motif[mirrored(line, @motif.size)]
  if marks[mirrored(square, marks.size)] == '#' { @ink } else { @ground }
}

// Counts up to the last of `size` places and back down again, for ever.
fn mirrored(count: Int, size: Int) -> Int { size - 1 - (count % (size * 2 - 2) - (size - 1)).abs() }

// ## Icelandic

// Rings of points spread out from the neck, and a border of them rises from the hem and the cuffs.
const yoke: List<Yarn> = [
  :indigo, :madder, :sky, :cream, :sky, :cream, :sky, :indigo, :moss, :indigo, :indigo, :gold,
]

const border: List<Yarn> = [:gold, :madder, :moss, :gold]

fn icelandic(at: Vec2, across: Int, row: Int) -> Yarn {
  if piece.is_ribbing(at) { return :madder }
  from_neck = at + vec2(0, 0.3)
  point = abs(fract(from_neck.x.atan2(from_neck.y) * 5.5) - 0.5)
  ring = (from_neck.length() * (1 + point * 0.2) - 0.52) * 14
  stripe = (1.62 - at.y + abs(fract(F32(across) / 20) - 0.5) * 0.14) * 14
  if yoke.get(ring.to_int_clamped(0, 99)) is some(color) { return color }
  if border.get(stripe.to_int_clamped(0, 99)) is some(color) { return color }
  is_fleck = row % 10 < 3 and (across + row / 10 * 5 + 1) % 10 < 3
  if is_fleck { :madder } else { :cream }
}

// ## Argyle

// The color of each row of diamonds, from the neck down.
const diamonds: List<Yarn> = [
  :moss, :moss, :madder, :moss, :cream, :moss, :indigo, :sky, :cream, :sky, :cream, :sky,
]

fn argyle(at: Vec2, across: Int, row: Int) -> Yarn {
  if piece.is_ribbing(at) {
    return if at.y < 0.5 { :madder } else { :sky }
  }

  // These two count diamonds along the two slants.
  (rising, falling) = (F32(row) / 44 + F32(across) / 34, F32(row) / 44 - F32(across) / 34)
  if abs(fract(rising) - 0.5) < 0.028 or abs(fract(falling) - 0.5) < 0.028 { return :gold }
  diamonds[(floor(rising) + floor(falling) + 1).to_int_clamped(0, diamonds.size - 1)]
}

test "every old sweater has fifty thousand stitches, and plenty of each color" (sweater: Sweater) {
  stitches = sweater.stitches(Piece(piece.old_outline, piece.old_size))
  expect stitches.size == 50_000
  expect Yarn.all.all(color => stitches.count(it => it == color) > 2500)
}
