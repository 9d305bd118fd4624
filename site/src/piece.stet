// The shapes of the knitting, and where each of their stitches lies on the table.
// The table's units have y running down. A piece also has units of its own, in which x runs from
// -1 to 1 across it, and y runs down from 0.
import shading { Vec2, abs, mix, saturate, smoothstep, vec2 }

pub const stitch_size: F32 = 2

pub type Shape = sweater | scarf

// Where a piece lies, and the grid of stitches that it's cut from.
pub data Outline { shape: Shape, top_left: Vec2, columns: i32, rows: i32 }

pub data Cell { column: i32, row: i32 }

// `cells` is in the order of knitting: from the bottom row up, turning back at each side.
// `places` goes the other way, from a row and a column of the grid to a place in that order.
pub type Piece {
  pub readonly outline: Outline,
  pub readonly cells: List<Cell>,
  places: List<List<i32?>>,
}
  claim are_places_of(@places, @cells)

spec fn are_places_of(places: [List<i32?>], cells: [Cell]) -> Bool {
  (every place, cell in cells {
    0 <= cell.row < places.size
      and 0 <= cell.column < places[cell.row].size
      and places[cell.row][cell.column] is some(found)
      and found == place
  })
    and every row, line in places {
      every column, entry in line {
        if entry is some(place) {
          0 <= place < cells.size and cells[place].row == row and cells[place].column == column
        }
      }
    }
}

pub const old_size = 50_000
pub const new_size = 40_000
pub const scarf_size = old_size - new_size

pub const old_outline = Outline { shape: :sweater, top_left: vec2(10, 30), columns: 275, rows: 244 }

pub const new_outline = Outline {
  shape: :sweater,
  top_left: vec2(1306, 36),
  columns: 246,
  rows: 218,
}

pub const scarf_outline = Outline {
  shape: :scarf,
  top_left: vec2(1302, 516),
  columns: 250,
  rows: 40,
}

// The shape has a few more cells than `size`, and those are left off the tips of the collar.
pub fn Piece.new(outline: Outline, size: Size) -> Piece {
  var cells = List<Cell>()
  var places = List.filled(outline.rows, List<i32?>.filled(outline.columns, none))
  for row in reverse 0..outline.rows {
    invariant are_places_of(places, cells) and cells.all(cell => cell.row >= row)

    for step in 0..outline.columns {
      invariant are_places_of(places, cells) and every done in cells {
        done.row > row
          or (done.row == row
            and if row % 2 == 0 {
              done.column < step
            } else {
              done.column >= outline.columns - step
            })
      }

      cell = Cell { column: if row % 2 == 0 { step } else { outline.columns - 1 - step }, row }
      if cells.size < size and outline.distance(outline.local(outline.center_of(cell))) < 0 {
        places[row][cell.column] = i32(cells.size)
        cells.push(cell)
      }
    }
  }

  Piece { outline, cells, places }
}

// The place of the stitch in a cell of the grid, if there's one there.
pub fn Piece.place_of(self, row: Int, column: Int) -> Int? {
  claim if result is some(place) { 0 <= place < @cells.size }
  claim every place, cell in @cells {
    (result == place) == (cell.row == row and cell.column == column)
  }

  Int(try try (try @places.get(row)).get(column))
}

// The place of the stitch whose square of the chart is at a point on the table.
pub fn Piece.place_at(self, at: Vec2) -> Int? {
  across = (at - @outline.top_left) / stitch_size
  @place_of(try across.y.floor().to_int(), try across.x.floor().to_int())
}

// Whether two stitches are in the same row, and one is as far from the right edge of the grid as
// the other is from the left.
pub spec fn Piece.are_twins(self, one: Int, other: Int) -> Bool {
  @cells[one].row == @cells[other].row
    and Int(@cells[one].column) + @cells[other].column + 1 == @outline.columns
}

// The place of a stitch's twin, if it has one.
pub fn Piece.twin_of(self, place: Int) -> Int? {
  require 0 <= place < @cells.size
  claim if result is some(twin) { 0 <= twin < @cells.size }
  claim every other in 0..@cells.size { (result == other) == @are_twins(place, other) }

  cell = @cells[place]
  @place_of(cell.row, Int(@outline.columns) - 1 - cell.column)
}

// Where a stitch lies on the table, given its place in the order of knitting.
pub fn Piece.position(self, place: Int) -> Vec2 { @outline.center_of(@cells[place]) }

pub fn Outline.size(self) -> Vec2 { vec2(F32(@columns), F32(@rows)) * stitch_size }

pub fn Outline.center_of(self, cell: Cell) -> Vec2 {
  @top_left + vec2(F32(cell.column) + 0.5, F32(cell.row) + 0.5) * stitch_size
}

// Converts from the table's units to the piece's own.
pub fn Outline.local(self, at: Vec2) -> Vec2 { (at - @top_left) * (2 / @size().x) - vec2(1, 0) }

// About how far a point is outside the piece, in its own units. It's negative inside.
pub fn Outline.distance(self, at: Vec2) -> F32 {
  match @shape {
    :sweater => max(min(body_distance(at), sleeve_distance(at)), -neck_distance(at))
    :scarf => {
      half_height = F32(@rows) / F32(@columns)
      max(abs(at.x) - 1, abs(at.y - half_height) - half_height)
    }
  }
}

pub const hem_y: F32 = 1.765
const shoulder = vec2(0.53, 0.39)
const cuff = vec2(0.885, 1.66)

pub fn body_distance(at: Vec2) -> F32 {
  half_width = 0.55 - smoothstep(hem_y - 0.24, hem_y - 0.1, at.y) * 0.035
  shoulder_y = max(abs(at.x) * 0.5 - 0.085, 0.053) - max(abs(at.x) - 0.28, 0) * 0.08
  max(abs(at.x) - half_width, max(shoulder_y - at.y, at.y - hem_y))
}

// Runs from 0 at the shoulder to 1 at the end of the cuff.
pub fn along_sleeve(at: Vec2) -> F32 {
  (vec2(abs(at.x), at.y) - shoulder).dot(cuff - shoulder) / (cuff - shoulder).length_squared()
}

pub fn sleeve_distance(at: Vec2) -> F32 {
  along = along_sleeve(at)
  elbow_bend = saturate(along) * saturate(1 - along) * 0.24
  center = shoulder.mix(cuff, saturate(along)) + vec2(elbow_bend, 0)
  radius = mix(0.215, 0.135, saturate(along)) - smoothstep(0.8, 0.9, along) * 0.035
  max((vec2(abs(at.x), at.y) - center).length() - radius, (along - 1) * 1.3)
}

pub fn neck_distance(at: Vec2) -> F32 { vec2(at.x, (at.y + 0.02) * 1.15).length() - 0.19 }

// Whether a point of a sweater is in its collar, its hem or a cuff.
pub fn is_ribbing(at: Vec2) -> Bool {
  if body_distance(at) > 0.01 { return along_sleeve(at) > 0.89 }
  neck_distance(at) < 0.075 or at.y > hem_y - 0.12
}

test "each piece has all of its stitches" {
  expect Piece(old_outline, old_size).cells.size == 50_000
  expect Piece(new_outline, new_size).cells.size == 40_000
  expect Piece(scarf_outline, scarf_size).cells.size == 10_000
}

test "no more than the tips of a collar are left off" {
  expect Piece(old_outline, 60_000).cells.size < 50_050
  expect Piece(new_outline, 60_000).cells.size < 40_050
}

test "knitting starts at the bottom, and turns back at the end of a row" {
  scarf = Piece(scarf_outline, scarf_size)
  expect scarf.cells[249] == Cell { column: 0, row: 39 }
  expect scarf.cells[250] == Cell { column: 0, row: 38 }
}

test "every stitch is its twin's twin, apart from ten at the tip of the collar that have none" {
  sweater = Piece(new_outline, new_size)
  for place in 0..new_size {
    if place >= new_size - 10 {
      expect sweater.twin_of(place) is none
    } else {
      expect sweater.twin_of(place) is some(twin) and sweater.twin_of(twin) == place
    }
  }
}

test "a stitch is found from any part of its square, and none is found off the piece" {
  sweater = Piece(new_outline, new_size)
  for place in 0..new_size {
    for corner in [vec2(-0.9, -0.9), vec2(0.9, 0.9)] {
      expect sweater.place_at(sweater.position(place) + corner) == place
    }
  }

  // In the neck, under an arm, and beyond the grid.
  for at in [vec2(1552, 45), vec2(1400, 440), vec2(1305, 400), vec2(1552, 473), vec2(1e30, 0)] {
    expect sweater.place_at(at) is none
  }
}
