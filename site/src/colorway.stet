// A colorway keeps a design's picture, and changes its colors.
import ./yarn { Tally, Yarn, color_count, count_in }

// Whether these are a yarn for each color in turn, with no two the same.
pub spec fn is_colorway(yarns: [Yarn]) -> Bool {
  yarns.size == color_count and are_different(yarns)
}

spec fn are_different(yarns: [Yarn]) -> Bool {
  every later in 0..yarns.size {
    every earlier in 0..later { yarns[earlier] != yarns[later] }
  }
}

// Every way to give different yarns to the first few colors.
fn choices(count: Size) -> List<List<Yarn>> {
  claim every yarns in result { yarns.size == count and are_different(yarns) }
  claim every yarns: List<Yarn> {
    if yarns.size == count and are_different(yarns) { result.has(yarns) }
  }

  if count == 0 { return [[]] }
  choices(count - 1)
    .flat_map(start => Yarn.all.filter(next => not start.has(next)).map(next => start + [next]))
}

const all: List<List<Yarn>> = choices(color_count)

// The lower the better: how many stitches a colorway is short of, how many it recolors, and then
// where its yarns are in the bottom bar. `needed` is what the design takes of each color.
fn rank(yarns: [Yarn], needed: Tally, supply: Tally) -> (Int, Int, Int) {
  require yarns.size == color_count

  var short = 0, recolored = 0, order = 0
  for color in Yarn.all {
    given = yarns[Int(color)]
    short += max(Int(needed.get(color)) - supply.get(given), 0)
    if given != color { recolored += needed.get(color) }
    order = order * color_count + Int(given)
  }

  (short, recolored, order)
}

pub fn best(needed: Tally, supply: Tally) -> List<Yarn> {
  claim is_colorway(result)

  all.min_by(yarns => rank(yarns, needed, supply)) else panic("there are 720")
}

pub fn dyed(design: [Yarn], yarns: [Yarn]) -> List<Yarn> {
  require yarns.size == color_count

  design.map(color => yarns[Int(color)])
}
