// Fill and Swap, which change a chart's colors without a brush.
import ./patch
import ./piece { Piece }
import ./yarn { Yarn }

pub table Recoloring | label: Str | hint: Str {
  fill               | "Fill"     | "Fill: give the chosen yarn to a patch of one color"
  swap               | "Swap"     | "Swap: make a color and the chosen yarn trade places"
}

// What a chart becomes when the stitch at `pressed` is pressed with a yarn. The stitches before
// `first` can't change.
pub fn Recoloring.applied(
  self,
  shape: Piece,
  colors: [Yarn],
  first: Int,
  pressed: Int,
  chosen: Yarn,
  is_mirrored: Bool,
) -> List<Yarn> {
  proved require 0 <= first <= pressed < colors.size and colors.size == shape.cells.size
  claim result.size == colors.size and result[..first] == colors[..first]
  claim result[pressed] == chosen

  // Fill gives the yarn to the pressed stitch's patch, and with Mirror on to those of its twins
  // that can change, and to nothing else.
  claim if self == :fill {
    places = patch.around(pressed, shape, colors, first)
    every place, color in colors {
      is_twin = place >= first and any other in places { shape.are_twins(other, place) }
      result[place] == if places.has(place) or (is_mirrored and is_twin) { chosen } else { color }
    }
  }

  // Swap keeps the picture, and changes just the stitches of its two colors.
  claim if self == :swap {
    yarn.is_same_picture(colors[first..], result[first..]) and every place in first..colors.size {
      (result[place] == colors[pressed]) == (colors[place] == chosen)
        and (result[place] == colors[place]
          or colors[place] == chosen
          or colors[place] == colors[pressed])
    }
  }

  match self {
    :fill => {
      var places = patch.around(pressed, shape, colors, first)
      if is_mirrored { places += twins_of(places, shape, first) }
      filled(colors, places, chosen)
    }
    :swap => swapped(colors, first, colors[pressed], chosen)
  }
}

// The twins of some stitches, apart from those before `first`.
fn twins_of(places: [Int], shape: Piece, first: Int) -> List<Int> {
  proved require every place in places { 0 <= place < shape.cells.size }
  claim every twin in result { first <= twin and 0 <= twin < shape.cells.size }
  claim every twin in 0..shape.cells.size {
    result.has(twin) == (twin >= first and any place in places { shape.are_twins(place, twin) })
  }

  places.filter_map(place => shape.twin_of(place)).filter(twin => twin >= first)
}

fn filled(colors: [Yarn], places: [Int], chosen: Yarn) -> List<Yarn> {
  proved require every place in places { 0 <= place < colors.size }
  claim result.size == colors.size
  claim every place, color in colors {
    result[place] == if places.has(place) { chosen } else { color }
  }

  var dyed: List<Yarn> = colors
  for place in places { dyed[place] = chosen }
  dyed
}

fn swapped(colors: [Yarn], first: Int, one: Yarn, other: Yarn) -> List<Yarn> {
  proved require 0 <= first <= colors.size
  claim result.size == colors.size and result[..first] == colors[..first]

  colors[..first] + colors[first..].map(color => traded(color, one, other))
}

fn traded(color: Yarn, one: Yarn, other: Yarn) -> Yarn {
  if color == one { other } else if color == other { one } else { color }
}
