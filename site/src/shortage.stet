// What to do about a design that needs more of a color than the old sweater has.
import ./yarn { Tally, Yarn }

// For each color, the first place that there'll be no yarn for, or else the design's size.
pub fn first_unsupplied(design: [Yarn], supply: Tally) -> [i32; yarn.color_count] {
  var left = supply, first = [i32(design.size); yarn.color_count]
  for place, color in design {
    if left.get(color) > 0 {
      left.remove(color)
    } else {
      first[Int(color)] = min(first[Int(color)], i32(place))
    }
  }

  first
}

// The most similar colors come first.
table substitutes(color: Yarn) -> [Yarn; 5] {
  :indigo => [:moss, :sky, :madder, :gold, :cream]
  :cream  => [:sky, :gold, :moss, :madder, :indigo]
  :madder => [:gold, :indigo, :moss, :sky, :cream]
  :gold   => [:cream, :madder, :sky, :moss, :indigo]
  :moss   => [:indigo, :sky, :gold, :madder, :cream]
  :sky    => [:cream, :moss, :indigo, :gold, :madder]
}

// Does as a knitter would when a color runs out, and carries on in one that there's spare of.
pub fn make_do(design: [Yarn], supply: Tally) -> List<Yarn> {
  var left = supply, spare = supply.less(Tally.of(design)), mended = List<Yarn>()
  for color in design {
    if left.get(color) > 0 {
      left.remove(color)
      mended.push(color)
    } else if substitutes(color).first_where(other => spare.get(other) > 0) is some(other) {
      spare.remove(other)
      mended.push(other)
    } else {
      panic("a design is smaller than its sweater, so some color is spare")
    }
  }

  mended
}

test "making do changes only the stitches that were short, and leaves none short" (
  pairs: List<(Yarn, Yarn)>,
) {
  (design, supply) = (pairs.map(pair => pair.0), Tally.of(pairs.map(pair => pair.1)))
  (mended, first) = (make_do(design, supply), first_unsupplied(design, supply))
  expect Tally.of(mended) == supply
  for place, color in design {
    expect (mended[place] == color) == (place < first[Int(color)])
  }
}
