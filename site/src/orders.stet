// The places in the pattern that the needles will reach soon, and that no stitch has set off for.
import ./yarn { Yarn }

must only panic explicitly

// How far ahead of the needles the orders go. The pattern is fixed up to there.
pub const horizon = 1400

// Each color's places are in order. `end` is the first place that hasn't been ordered yet.
pub type Orders { places: List<List<Int>>, pub readonly end: Size = 0 }
  claim @places.size == yarn.color_count
  claim every line in @places { is_rising(line) and line.all(place => 0 <= place < @end) }

spec fn is_rising(line: [Int]) -> Bool {
  every later in 0..line.size {
    every earlier in 0..later { line[earlier] < line[later] }
  }
}

// Whether a place is waiting for a stitch of a color.
pub spec fn Orders.has(self, color: Yarn, place: Int) -> Bool { @places[Int(color)].has(place) }

pub fn Orders.new() -> Orders {
  claim result.end == 0

  Orders { places: List.filled(yarn.color_count, List<Int>()) }
}

pub fn Orders.look_ahead(edit self, pattern: [Yarn], knitted: Size) {
  claim @end == max(old @end, min(knitted + horizon, pattern.size))
  claim every color: Yarn {
    every place: Int {
      @has(color, place)
        == if old @end <= place < @end {
          pattern[place] == color
        } else {
          (old self).has(color, place)
        }
    }
  }

  while @end < min(knitted + horizon, pattern.size) { @add_next(pattern[@end]) }
}

fn Orders.add_next(edit self, next: Yarn) {
  claim @end == old @end + 1
  claim every color: Yarn {
    every place: Int {
      @has(color, place)
        == if place == old @end { color == next } else { (old self).has(color, place) }
    }
  }

  @places[Int(next)].push(@end)
  @end += 1
}

pub fn Orders.first(self, color: Yarn) -> Int? { @places[Int(color)].first() }

// Removes and returns the first order for a color that's within a range of places.
pub fn Orders.fill(edit self, color: Yarn, from: Int, to: Int) -> Int? {
  claim @end == old @end
  claim if result is some(filled) { from <= filled <= to and (old self).has(color, filled) }
  claim every place: Int {
    if from <= place <= to and (old self).has(color, place) {
      result is some(filled) and filled <= place
    }
  }

  claim every other: Yarn {
    every place: Int {
      @has(other, place)
        == ((old self).has(other, place) and not (other == color and result == place))
    }
  }

  claim if result is none { identical(self, old self) }

  edit places = @places[Int(color)]
  at = places.partition_point(place => place < from)
  if try places.get(at) <= to { places.remove(at) } else { none }
}

// Orders a place again, when the stitch that was on its way there has been taken off.
pub fn Orders.reopen(edit self, color: Yarn, place: Int) {
  proved require 0 <= place < @end and not @has(color, place)
  claim @end == old @end
  claim every other: Yarn {
    every at: Int {
      @has(other, at) == ((old self).has(other, at) or (other == color and at == place))
    }
  }

  edit places = @places[Int(color)]
  places.insert(places.partition_point(other => other < place), place)
}

test "orders stop at the horizon, and each is filled once" {
  var open = Orders()
  open.look_ahead(List.filled_by(5000, k => if k % 1000 == 5 { Yarn.gold } else { Yarn.sky }), 0)
  expect open.fill(:gold, 6, 1004) is none
  expect open.fill(:gold, 6, 9999) == 1005
  expect open.fill(:gold, 0, 9999) == 5
  expect open.first(:gold) is none
}
