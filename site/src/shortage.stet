// What to do about a design that needs more of a color than the old sweater has.
import ./yarn { Tally, Yarn, count_in }

// Whether there's still yarn for a place when the needles come to it.
pub spec fn is_supplied(design: [Yarn], supply: Tally, place: Int) -> Bool {
  require 0 <= place < design.size

  count_in(design[..place], design[place]) < supply.get(design[place])
}

// Whether the places with no yarn are those from each color's mark on.
pub spec fn marks_unsupplied(
  marks: [i32; yarn.color_count],
  design: [Yarn],
  supply: Tally,
) -> Bool {
  every place, color in design {
    is_supplied(design, supply, place) == (place < marks[Int(color)])
  }
}

pub proof fn a_start_that_fits_is_supplied(design: [Yarn], supply: Tally, end: Int) {
  require 0 <= end <= design.size
  require every color: Yarn { count_in(design[..end], color) <= supply.get(color) }
  claim every place in 0..end { is_supplied(design, supply, place) }
}

// For each color, the first place that there'll be no yarn for, or else the design's size.
pub fn first_unsupplied(design: [Yarn], supply: Tally) -> [i32; yarn.color_count] {
  claim marks_unsupplied(result, design, supply)

  var left = supply, first = [i32(design.size); yarn.color_count]
  for place, color in design {
    invariant every other: Yarn {
      left.get(other) == max(supply.get(other) - count_in(design[..place], other), 0)
    }

    invariant every other: Yarn {
      first[Int(other)] == design.size or (first[Int(other)] < place and left.get(other) == 0)
    }

    if left.get(color) > 0 {
      left.remove(color)
    } else {
      first[Int(color)] = min(first[Int(color)], i32(place))
    }
  }

  first
}

// The most similar colors come first.
table substitutes(color: Yarn) -> [Yarn; 5] {
  :indigo => [:moss, :sky, :madder, :gold, :cream]
  :cream  => [:sky, :gold, :moss, :madder, :indigo]
  :madder => [:gold, :indigo, :moss, :sky, :cream]
  :gold   => [:cream, :madder, :sky, :moss, :indigo]
  :moss   => [:indigo, :sky, :gold, :madder, :cream]
  :sky    => [:cream, :moss, :indigo, :gold, :madder]
}

// Does as a knitter would when a color runs out, and carries on in one that there's spare of.
pub fn make_do(design: [Yarn], supply: Tally) -> List<Yarn> {
  proved require design.size <= supply.total()
  claim never panics
  claim result.size == design.size

  // It changes the stitches that had no yarn, and no others.
  claim every place, color in design {
    (result[place] == color) == is_supplied(design, supply, place)
  }

  // Nothing is short afterward.
  claim every color: Yarn { count_in(result, color) <= supply.get(color) }

  needed = Tally.of(design)
  var left = supply, spare = supply.less(needed), mended = List<Yarn>()
  spec first_spare = spare
  for place, color in design {
    invariant mended.size == place
    invariant every other: Yarn {
      left.get(other) == max(supply.get(other) - count_in(design[..place], other), 0)
        and spare.get(other) <= first_spare.get(other)
        and count_in(mended, other)
          == supply.get(other) - left.get(other) + first_spare.get(other) - spare.get(other)
    }

    invariant left.total() + spare.total() + place == supply.total() + first_spare.total()
    invariant every at in 0..place {
      (mended[at] == design[at]) == is_supplied(design, supply, at)
    }

    proof one_is_spare(design, supply, place, left, first_spare)
    if left.get(color) > 0 {
      left.remove(color)
      mended.push(color)
    } else if substitutes(color).first_where(other => spare.get(other) > 0) is some(other) {
      spare.remove(other)
      mended.push(other)
    } else {
      panic("a design is smaller than its sweater, so some color is spare")
    }
  }

  mended
}

// When a stitch has no yarn, the stitches before it have not used up all that was spare.
proof fn one_is_spare(design: [Yarn], supply: Tally, place: Int, left: Tally, spare: Tally) {
  require design.size <= supply.total(), 0 <= place < design.size
  require every color: Yarn {
    left.get(color) == max(supply.get(color) - count_in(design[..place], color), 0)
      and spare.get(color) == max(supply.get(color) - count_in(design, color), 0)
  }

  claim if left.get(design[place]) == 0 { left.total() + place < supply.total() + spare.total() }

  rest = design[place + 1..]

  prove if left.get(design[place]) == 0 {
    every color: Yarn { left.get(color) <= spare.get(color) + count_in(rest, color) }
  }

  yarn.counts_add_up(rest)
}

test "making do changes only the stitches that were short, and leaves none short" (
  pairs: List<(Yarn, Yarn)>,
) {
  (design, supply) = (pairs.map(pair => pair.0), Tally.of(pairs.map(pair => pair.1)))
  (mended, first) = (make_do(design, supply), first_unsupplied(design, supply))
  expect Tally.of(mended) == supply
  for place, color in design {
    expect (mended[place] == color) == (place < first[Int(color)])
  }
}
