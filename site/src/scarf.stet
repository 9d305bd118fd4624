// Nothing is wasted: whatever the new sweater doesn't use is knitted into a striped scarf.
import ./piece { Piece, scarf_size }
import ./yarn { Tally, Yarn, count_in }

const repeats = 6
const stripe_order: List<Yarn> = [:indigo, :sky, :cream, :gold, :madder, :moss]

// For each place in the scarf, which stitch of its stripes goes there.
pub type Chevrons { picks: List<Int> }
  // Each stitch is picked once.
  claim is_permutation(@picks, range_list(0, scarf_size))

// The stripes fill a column at a time. Sliding each row along bends them into chevrons.
pub fn Chevrons.new(shape: Piece) -> Chevrons {
  (columns, rows) = (Int(shape.outline.columns), Int(shape.outline.rows))
  numbers = List.filled_by(scarf_size, k => Int(k))
  places = numbers.sorted_by(place => {
    cell = shape.cells[place]
    slide = (Int(cell.row) * 2 + 1 - rows).abs() / 4
    (cell.column + slide) % columns * rows + cell.row
  })

  Chevrons { picks: numbers.sorted_by(pick => places[pick]) }
}

// Whether a pattern is a chart, and then a scarf of what that leaves.
pub spec fn completes(pattern: [Yarn], chart: [Yarn], supply: Tally) -> Bool {
  pattern.size == chart.size + scarf_size
    and pattern[..chart.size] == chart
    // The scarf never makes a color short, or any shorter than the chart left it.
    and (every color: Yarn {
      count_in(chart, color)
        <= count_in(pattern, color)
        <= max(supply.get(color), count_in(chart, color))
    })
    // If there's enough for the chart, the scarf uses exactly what's left.
    and if every color: Yarn { count_in(chart, color) <= supply.get(color) } {
      every color: Yarn { count_in(pattern, color) == supply.get(color) }
    }
}

// The whole pattern, which is the chart and then the scarf.
pub fn add_to(chart: [Yarn], supply: Tally, chevrons: Chevrons) -> List<Yarn> {
  proved require chart.size + scarf_size == supply.total()
  claim completes(result, chart, supply)

  left = supply.less(Tally.of(chart))
  stripes = leftovers(left)
  prove if every color: Yarn { count_in(chart, color) <= supply.get(color) } {
    stripes.size == scarf_size
  }

  scarf = chevrons.arrange(stripes[..scarf_size])
  prove every color: Yarn {
    count_in(scarf, color) == count_in(stripes[..scarf_size], color)
  }

  prove every color: Yarn { count_in(scarf, color) <= left.get(color) }
  chart + scarf
}

fn Chevrons.arrange(self, stripes: [Yarn]) -> List<Yarn> {
  require stripes.size == scarf_size
  claim is_permutation(result, stripes)

  proof permutation_map(@picks, range_list(0, scarf_size), pick => stripes[pick])
  prove range_list(0, scarf_size).map(pick => stripes[pick]) == stripes
  @picks.map(pick => stripes[pick])
}

// A chart that's short of one color leaves more of the others than the scarf can take.
fn leftovers(left: Tally) -> List<Yarn> {
  claim every color: Yarn { count_in(result, color) == left.get(color) }

  var stripes = List<Yarn>()
  for repeat in 0..repeats {
    invariant every color: Yarn {
      count_in(stripes, color) == left.get(color) * repeat / repeats
    }

    for k, color in stripe_order {
      invariant every other: Yarn {
        count_in(stripes, other)
          == left.get(other) * (repeat + Int(stripe_order[..k].has(other))) / repeats
      }

      spare = Int(left.get(color))
      stripes.grow_by(spare * (repeat + 1) / repeats - spare * repeat / repeats, color)
    }
  }

  stripes
}
