// A colorway keeps a chart's picture, and changes its colors.
import ./yarn { Tally, Yarn, color_count, count_in }

// Whether these are a yarn for each color in turn, with no two the same.
pub spec fn is_colorway(yarns: [Yarn]) -> Bool {
  yarns.size == color_count and are_different(yarns)
}

spec fn are_different(yarns: [Yarn]) -> Bool {
  every later in 0..yarns.size {
    every earlier in 0..later { yarns[earlier] != yarns[later] }
  }
}

pub spec fn in_colorway(chart: [Yarn], yarns: [Yarn]) -> [Yarn] {
  require yarns.size == color_count

  chart.map(color => yarns[Int(color)])
}

pub fn dyed(chart: [Yarn], yarns: [Yarn]) -> List<Yarn> {
  proved require is_colorway(yarns)
  claim result == in_colorway(chart, yarns) and yarn.is_same_picture(chart, result)

  chart.map(color => yarns[Int(color)])
}

// ## The best one

// How many stitches a chart is short of, all colors added up.
pub spec fn lacking(chart: [Yarn], supply: Tally) -> Int {
  Yarn.all.sum(color => max(count_in(chart, color) - supply.get(color), 0))
}

spec fn redyed(chart: [Yarn], yarns: [Yarn]) -> Int {
  require yarns.size == color_count

  chart.count(color => yarns[Int(color)] != color)
}

// Whether it has the earlier yarn for the first color that they differ on, if there is one.
spec fn comes_first(yarns: [Yarn], other: [Yarn]) -> Bool {
  require yarns.size == color_count and other.size == color_count

  every k in 0..color_count { yarns[..k] != other[..k] or Int(yarns[k]) <= Int(other[k]) }
}

spec fn is_as_good(yarns: [Yarn], other: [Yarn], chart: [Yarn], supply: Tally) -> Bool {
  require yarns.size == color_count and other.size == color_count

  short = lacking(in_colorway(chart, yarns), supply) - lacking(in_colorway(chart, other), supply)
  changed = redyed(chart, yarns) - redyed(chart, other)
  if short != 0 {
    short < 0
  } else if changed != 0 {
    changed < 0
  } else {
    comes_first(yarns, other)
  }
}

pub spec fn is_best(yarns: [Yarn], chart: [Yarn], supply: Tally) -> Bool {
  is_colorway(yarns) and every other: List<Yarn> {
    if is_colorway(other) { is_as_good(yarns, other, chart, supply) }
  }
}

pub fn best(chart: [Yarn], supply: Tally) -> List<Yarn> {
  claim is_best(result, chart, supply)

  needed = Tally.of(chart)
  found = colorways.all.min_by(yarns => rank(yarns, needed, supply)) else panic("there are 720")
  prove every other: List<Yarn> {
    if is_colorway(other) { is_as_good(found, other, chart, supply) }
  } by {
    rank_is_true(found, chart, needed, supply)
    rank_is_true(other, chart, needed, supply)
    order_is_true(found, other)
  }

  found
}

// All 720. A constant is only known to the prover by the claims of its type.
type Colorways { all: List<List<Yarn>> }
  claim every yarns: List<Yarn> { @all.has(yarns) == is_colorway(yarns) }

fn Colorways.new() -> Colorways { Colorways { all: choices(color_count) } }

const colorways = Colorways()

// Every way to give different yarns to the first few colors.
fn choices(count: Size) -> List<List<Yarn>> {
  claim every yarns in result { yarns.size == count and are_different(yarns) }
  claim every yarns: List<Yarn> {
    if yarns.size == count and are_different(yarns) { result.has(yarns) }
  }

  if count == 0 { return [[]] }
  starts = choices(count - 1)
  var longer = List<List<Yarn>>()
  for k, start in starts {
    invariant every done in starts[..k] {
      every next: Yarn { done.has(next) or longer.has(done + [next]) }
    }

    for next in Yarn.all {
      if not start.has(next) { longer.push(start + [next]) }
    }
  }

  prove every yarns: List<Yarn> {
    if yarns.size == count and are_different(yarns) { longer.has(yarns) }
  } by {
    prove starts.has(yarns[..count - 1])
  }

  longer
}

// The lower the better: how many stitches a colorway is short of, how many it changes, and then
// where its yarns are in the bottom bar. `needed` is what the chart takes of each color.
fn rank(yarns: [Yarn], needed: Tally, supply: Tally) -> (Int, Int, Int) {
  require yarns.size == color_count

  (
    Yarn.all.sum(color => max(Int(needed.get(color)) - supply.get(yarns[Int(color)]), 0)),
    Yarn.all.sum(color => if yarns[Int(color)] == color { 0 } else { Int(needed.get(color)) }),
    order(yarns),
  )
}

// The yarns as the digits of a number.
fn order(yarns: [Yarn]) -> Int {
  require yarns.size == color_count

  var number = 0
  for k in 0..color_count { number = number * color_count + Int(yarns[k]) }
  number
}

proof fn order_is_true(yarns: [Yarn], other: [Yarn]) {
  require yarns.size == color_count and other.size == color_count
  claim if order(yarns) <= order(other) { comes_first(yarns, other) }
}

proof fn rank_is_true(yarns: [Yarn], chart: [Yarn], needed: Tally, supply: Tally) {
  require is_colorway(yarns)
  require every color: Yarn { needed.get(color) == count_in(chart, color) }
  claim rank(yarns, needed, supply).0 == lacking(in_colorway(chart, yarns), supply)
  claim rank(yarns, needed, supply).1 == redyed(chart, yarns)

  prove every color: Yarn {
    count_in(in_colorway(chart, yarns), yarns[Int(color)]) == count_in(chart, color)
  }

  prove is_permutation(yarns, Yarn.all)

  permutation_sum(
    yarns,
    Yarn.all,
    given => max(count_in(in_colorway(chart, yarns), given) - supply.get(given), 0),
  )
  prove yarns == [yarns[0], yarns[1], yarns[2], yarns[3], yarns[4], yarns[5]]
  redyed_by_color(yarns, chart)
}

proof fn redyed_by_color(yarns: [Yarn], chart: [Yarn]) {
  require yarns.size == color_count
  claim redyed(chart, yarns)
    == Yarn.all.sum(color => if yarns[Int(color)] == color { 0 } else { count_in(chart, color) })

  if chart.size > 0 { redyed_by_color(yarns, chart[..chart.size - 1]) }
}

// The best colorway changes a chart, unless it gives each color itself.
pub proof fn only_keeping_changes_nothing(yarns: [Yarn], chart: [Yarn], supply: Tally) {
  require is_best(yarns, chart, supply)
  claim (in_colorway(chart, yarns) == chart) == (yarns == Yarn.all)

  // One that only moved unused colors would lose to that by the third rule.
  prove is_as_good(yarns, Yarn.all, chart, supply)
}

// Whether no colorway of a chart is short of fewer stitches than it is.
pub spec fn is_least_short(chart: [Yarn], supply: Tally) -> Bool {
  every yarns: List<Yarn> {
    if is_colorway(yarns) {
      lacking(chart, supply) <= lacking(in_colorway(chart, yarns), supply)
    }
  }
}

// A colorway of a colorway is one of the first chart, so nothing is gained by matching again.
pub proof fn none_is_less_short(yarns: [Yarn], chart: [Yarn], supply: Tally) {
  require is_best(yarns, chart, supply)
  claim is_least_short(in_colorway(chart, yarns), supply)
  claim if every color: Yarn { count_in(chart, color) <= supply.get(color) } {
    is_least_short(chart, supply)
  }

  matched = in_colorway(chart, yarns)
  prove every again: List<Yarn> {
    if is_colorway(again) {
      lacking(matched, supply) <= lacking(in_colorway(matched, again), supply)
    }
  } by {
    both = in_colorway(yarns, again)
    prove in_colorway(matched, again) == in_colorway(chart, both)
    prove is_as_good(yarns, both, chart, supply)
  }
}
