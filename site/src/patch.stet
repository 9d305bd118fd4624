// A patch is a stretch of one color in a chart.
import ./piece { Cell, Piece }
import ./yarn { Yarn }

// Whether one cell is a step up, down, left or right of another.
spec fn are_neighbors(a: Cell, b: Cell) -> Bool {
  (Int(a.row) - b.row).abs() + (Int(a.column) - b.column).abs() == 1
}

// The places that can be reached from `start` through its color, without going before `first`.
pub fn around(start: Int, shape: Piece, colors: [Yarn], first: Int) -> List<Int> {
  proved require 0 <= first <= start < colors.size and colors.size == shape.cells.size
  claim result.first() == start
  claim every place in result {
    first <= place < colors.size and colors[place] == colors[start]
  }

  // Each is a step from an earlier one, so it never crosses a corner or a gap.
  claim every k in 1..result.size {
    any earlier in 0..k {
      are_neighbors(shape.cells[result[earlier]], shape.cells[result[k]])
    }
  }

  // No step leads out of it, to a stitch that could have been in it.
  claim every place in result {
    every other in first..colors.size {
      if colors[other] == colors[start] and are_neighbors(shape.cells[place], shape.cells[other]) {
        result.has(other)
      }
    }
  }

  var found: List<Int> = [start], is_found = List.filled(colors.size, false), done = 0
  is_found[start] = true
  while done < found.size {
    cell = shape.cells[found[done]]
    for (down, across) in [(-1, 0), (1, 0), (0, -1), (0, 1)] {
      next = shape.place_of(Int(cell.row) + down, Int(cell.column) + across) else continue
      if next < first or colors[next] != colors[start] or is_found[next] { continue }
      is_found[next] = true
      found.push(next)
    }

    done += 1
  }

  found
}
