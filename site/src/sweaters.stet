// The old sweaters, which are there to be unraveled.
import shading { Vec2, abs, floor, fract, vec2 }
import ./piece { Cell, Piece }
import ./yarn { Yarn }

pub table Sweater | label: Str {
  fair_isle       | "Fair Isle"
  icelandic       | "Icelandic"
  argyle          | "Argyle"
}

// The color of each stitch of a piece, in the order of knitting.
pub fn Sweater.stitches(self, shape: Piece) -> List<Yarn> {
  shape.cells.map(cell => {
    at = shape.outline.local(shape.outline.center_of(cell))
    across = (Int(cell.column) * 2 + 1 - shape.outline.columns).abs() / 2
    match self {
      :fair_isle => fair_isle(at, across, cell.row)
      :icelandic => icelandic(at, across, cell.row)
      :argyle => argyle(at, across, cell.row)
    }
  })
}

// ## Fair Isle

// A motif is the top right quarter of a figure, which is mirrored both ways and repeated.
const star: List<Text> = [
  "..#......",
  "..##....#",
  "..###..#.",
  "#.###....",
  "#.##.####",
  "#.#.####.",
  ".#.####..",
  "#.#.....#",
]

const lozenge: List<Text> = ["#......", "##....#", ".##..#.", "..##...", "#..##.#"]
const peerie: List<Text> = ["....", "#...", ".#.#"]
const checks: List<Text> = ["#."]

data Band { motif: List<Text>, ground: Yarn, ink: Yarn }

const bands: List<Band> = [
  Band { motif: checks, ground: :madder, ink: :cream },
  Band { motif: peerie, ground: :madder, ink: :gold },
  Band { motif: lozenge, ground: :moss, ink: :cream },
  Band { motif: peerie, ground: :gold, ink: :madder },
  Band { motif: star, ground: :indigo, ink: :cream },
  Band { motif: peerie, ground: :sky, ink: :indigo },
  Band { motif: lozenge, ground: :indigo, ink: :gold },
  Band { motif: peerie, ground: :cream, ink: :madder },
  Band { motif: peerie, ground: :sky, ink: :cream },
]

// Each square of a motif is two stitches wide and two rows high. A plain line parts the bands.
fn fair_isle(at: Vec2, across: Int, row: Int) -> Yarn {
  if piece.is_ribbing(at) { return :indigo }
  var line = row / 2 % bands.sum(band => band.motif.size * 2 + 1)
  for band in bands {
    height = band.motif.size * 2 - 1
    if line < height { return band.color_at((across + 1) / 2, line) }
    if line < height + 2 {
      return if line == height { band.ground } else { :indigo }
    }

    line -= height + 2
  }

  panic("the line is within one repeat of the bands")
}

fn Band.color_at(self, square: Int, line: Int) -> Yarn {
  marks = @motif[mirrored(line, @motif.size)]
  if marks[mirrored(square, marks.size)] == '#' { @ink } else { @ground }
}

// Counts up to the last of `size` places and back down again, for ever.
fn mirrored(count: Int, size: Int) -> Int {
  if size == 1 { return 0 }
  size - 1 - (count % (size * 2 - 2) - (size - 1)).abs()
}

// ## Icelandic

// Rings of points spread out from the neck, and rise again from the hem and the cuffs.
const rings: List<Yarn> = [:gold, :madder, :cream, :indigo, :sky, :moss, :gold, :madder, :indigo]

fn icelandic(at: Vec2, across: Int, row: Int) -> Yarn {
  if piece.is_ribbing(at) { return :madder }
  from_neck = at + vec2(0, 0.3)
  point = abs(fract(from_neck.x.atan2(from_neck.y) * 5.5) - 0.5)
  yoke = (from_neck.length() * (1 + point * 0.2) - 0.4) * 10.5
  border = (1.66 - at.y + abs(fract(F32(across) / 20) - 0.5) * 0.14) * 14 + 3
  if rings.get(max(min(yoke, border), 0).to_int_clamped()) is some(color) { return color }
  is_fleck = row % 10 < 3 and (across + row / 10 * 5 + 1) % 10 < 3
  if is_fleck { :sky } else { :cream }
}

// ## Argyle

fn argyle(at: Vec2, across: Int, row: Int) -> Yarn {
  if piece.is_ribbing(at) { return :sky }

  // These two count diamonds along the two slants.
  (rising, falling) = (F32(across) / 46 + F32(row) / 70, F32(across) / 46 - F32(row) / 70)
  if abs(fract(rising) - 0.5) < 0.028 or abs(fract(falling) - 0.5) < 0.028 { return :gold }
  match (fract(floor(rising) / 2) > 0, fract(floor(falling) / 2) > 0) {
    (false, false) => :cream
    (true, true) => if fract(floor(rising) / 4) > 0.5 { :madder } else { :indigo }
    (true, false) => :moss
    (false, true) => :sky
  }
}

test "every old sweater has fifty thousand stitches, and plenty of each color" (sweater: Sweater) {
  stitches = sweater.stitches(Piece(piece.old_outline, piece.old_size))
  expect stitches.size == 50_000
  expect Yarn.all.all(color => stitches.count(it => it == color) > 2500)
}
