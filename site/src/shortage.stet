// What to do about a chart that needs more of a color than the old sweater has.
import ./yarn { Tally, Yarn, count_in }

// Whether there's still yarn for a place when the needles come to it.
pub spec fn is_supplied(chart: [Yarn], supply: Tally, place: Int) -> Bool {
  require 0 <= place < chart.size

  count_in(chart[..place], chart[place]) < supply.get(chart[place])
}

// Whether the places with no yarn are those from each color's mark on.
pub spec fn marks_unsupplied(marks: [i32; yarn.color_count], chart: [Yarn], supply: Tally) -> Bool {
  every place, color in chart {
    is_supplied(chart, supply, place) == (place < marks[Int(color)])
  }
}

pub proof fn a_start_that_fits_is_supplied(chart: [Yarn], supply: Tally, end: Int) {
  require 0 <= end <= chart.size
  require every color: Yarn { count_in(chart[..end], color) <= supply.get(color) }
  claim every place in 0..end { is_supplied(chart, supply, place) }
}

// For each color, the first place that there'll be no yarn for, or else the chart's size.
pub fn first_unsupplied(chart: [Yarn], supply: Tally) -> [i32; yarn.color_count] {
  claim marks_unsupplied(result, chart, supply)

  var left = supply, first = [i32(chart.size); yarn.color_count]
  for place, color in chart {
    invariant every other: Yarn {
      left.get(other) == max(supply.get(other) - count_in(chart[..place], other), 0)
    }

    invariant every other: Yarn {
      first[Int(other)] == chart.size or (first[Int(other)] < place and left.get(other) == 0)
    }

    if left.get(color) > 0 {
      left.remove(color)
    } else {
      first[Int(color)] = min(first[Int(color)], i32(place))
    }
  }

  first
}

// The most similar colors come first.
table substitutes(color: Yarn) -> [Yarn; 5] {
  :indigo => [:moss, :sky, :madder, :gold, :cream]
  :cream  => [:sky, :gold, :moss, :madder, :indigo]
  :madder => [:gold, :indigo, :moss, :sky, :cream]
  :gold   => [:cream, :madder, :sky, :moss, :indigo]
  :moss   => [:indigo, :sky, :gold, :madder, :cream]
  :sky    => [:cream, :moss, :indigo, :gold, :madder]
}

// Does as a knitter would when a color runs out, and carries on in one that there's spare of.
pub fn make_do(chart: [Yarn], supply: Tally) -> List<Yarn> {
  proved require chart.size <= supply.total()
  claim never panics
  claim result.size == chart.size

  // It changes the stitches that had no yarn, and no others.
  claim every place, color in chart {
    (result[place] == color) == is_supplied(chart, supply, place)
  }

  // Nothing is short afterward.
  claim every color: Yarn { count_in(result, color) <= supply.get(color) }

  needed = Tally.of(chart)
  var left = supply, spare = supply.less(needed), mended = List<Yarn>()
  spec first_spare = spare
  for place, color in chart {
    invariant mended.size == place
    invariant every other: Yarn {
      left.get(other) == max(supply.get(other) - count_in(chart[..place], other), 0)
        and spare.get(other) <= first_spare.get(other)
        and count_in(mended, other)
          == supply.get(other) - left.get(other) + first_spare.get(other) - spare.get(other)
    }

    invariant left.total() + spare.total() + place == supply.total() + first_spare.total()
    invariant every at in 0..place { (mended[at] == chart[at]) == is_supplied(chart, supply, at) }

    proof one_is_spare(chart, supply, place, left, first_spare)
    if left.get(color) > 0 {
      left.remove(color)
      mended.push(color)
    } else if substitutes(color).first_where(other => spare.get(other) > 0) is some(other) {
      spare.remove(other)
      mended.push(other)
    } else {
      panic("a chart is smaller than its sweater, so some color is spare")
    }
  }

  mended
}

// When a stitch has no yarn, the stitches before it have not used up all that was spare.
proof fn one_is_spare(chart: [Yarn], supply: Tally, place: Int, left: Tally, spare: Tally) {
  require chart.size <= supply.total(), 0 <= place < chart.size
  require every color: Yarn {
    left.get(color) == max(supply.get(color) - count_in(chart[..place], color), 0)
      and spare.get(color) == max(supply.get(color) - count_in(chart, color), 0)
  }

  claim if left.get(chart[place]) == 0 { left.total() + place < supply.total() + spare.total() }

  rest = chart[place + 1..]

  prove if left.get(chart[place]) == 0 {
    every color: Yarn { left.get(color) <= spare.get(color) + count_in(rest, color) }
  }

  yarn.counts_add_up(rest)
}

test "making do changes only the stitches that were short, and leaves none short" (
  pairs: List<(Yarn, Yarn)>,
) {
  (chart, supply) = (pairs.map(pair => pair.0), Tally.of(pairs.map(pair => pair.1)))
  (mended, first) = (make_do(chart, supply), first_unsupplied(chart, supply))
  expect Tally.of(mended) == supply
  for place, color in chart {
    expect (mended[place] == color) == (place < first[Int(color)])
  }
}
