import shading { vec2 }
import ./piece { Outline }

// A scarf of five rows and five columns. Its bottom row is knitted first, from left to right.
fn swatch() -> Piece {
  Piece(Outline { shape: :scarf, top_left: vec2(0, 0), columns: 5, rows: 5 }, 25)
}

// Draws the patch around the `@` in a picture, in which that and each `#` are gold.
fn patch_in(picture: [Str; 5], first: Int = 0) -> List<Text> {
  shape = swatch()
  marks = shape.cells.map(cell => picture[cell.row][cell.column])
  colors = marks.map(mark => if mark == '.' { Yarn.sky } else { Yarn.gold })
  found = around(marks.find('@') else panic("it has a start"), shape, colors, first)
  var rows = List.filled(5, List.filled(5, "."))
  for place in found {
    rows[shape.cells[place].row][shape.cells[place].column] = "#"
  }

  rows.map(row => row.join(""))
}

test "a patch turns corners, but doesn't cross one or wrap round an edge" {
  expect patch_in(["###.#", "#.#.#", "@..#.", "##..#", "..#.#"])
    == ["###..", "#.#..", "#....", "##...", "....."]
}

test "a patch doesn't run through stitches that can't change" {
  cup = ["@...#", "#...#", "#...#", "#...#", "#####"]
  expect patch_in(cup) == ["#...#", "#...#", "#...#", "#...#", "#####"]
  expect patch_in(cup, first: 1) == ["#....", "#....", "#....", "#....", "....."]
}
