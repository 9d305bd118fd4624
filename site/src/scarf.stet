// Nothing is wasted: whatever the new sweater doesn't use is knitted into a striped scarf.
import ./piece { Piece }
import ./yarn { Tally, Yarn }

const repeats = 6
const stripe_order: List<Yarn> = [:indigo, :sky, :cream, :gold, :madder, :moss]

// The whole pattern, which is the design and then the scarf.
pub fn add_to(design: [Yarn], supply: Tally, shape: Piece) -> List<Yarn> {
  stripes = leftovers(supply.less(Tally.of(design)))
  (columns, rows) = (Int(shape.outline.columns), Int(shape.outline.rows))

  // The stripes fill a column at a time. Sliding each row along bends them into chevrons.
  design + shape.cells.map(cell => {
    slide = (Int(cell.row) * 2 + 1 - rows).abs() / 4
    stripes[(cell.column + slide) % columns * rows + cell.row]
  })
}

// A design that's short of one color leaves more of the others than the scarf can take.
fn leftovers(left: Tally) -> List<Yarn> {
  var stripes = List<Yarn>()
  for repeat in 0..repeats {
    for color in stripe_order {
      spare = Int(left.get(color))
      stripes.grow_by(spare * (repeat + 1) / repeats - spare * repeat / repeats, color)
    }
  }

  stripes
}
