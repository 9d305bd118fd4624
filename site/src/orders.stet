// The places in the pattern that the needles will reach soon, and that no stitch has set off for.
import ./yarn { Yarn }

// How far ahead of the needles the orders go. The pattern is fixed up to there.
pub const horizon = 1400

// Each color's places are in order. `end` is the first place that hasn't been ordered yet.
pub type Orders { places: List<List<Int>>, pub readonly end: Int = 0 }

pub fn Orders.new() -> Orders {
  Orders { places: List.filled(yarn.color_count, List<Int>()) }
}

pub fn Orders.look_ahead(edit self, pattern: [Yarn], knitted: Int) {
  while @end < min(knitted + horizon, pattern.size) {
    @places[Int(pattern[@end])].push(@end)
    @end += 1
  }
}

pub fn Orders.first(self, color: Yarn) -> Int? { @places[Int(color)].first() }

// Removes and returns the first order for a color that's within a range of places.
pub fn Orders.fill(edit self, color: Yarn, from: Int, to: Int) -> Int? {
  edit places = @places[Int(color)]
  at = places.partition_point(place => place < from)
  if try places.get(at) <= to { places.remove(at) } else { none }
}

// Orders a place again, when the stitch that was on its way there has been taken off.
pub fn Orders.reopen(edit self, color: Yarn, place: Int) {
  edit places = @places[Int(color)]
  places.insert(places.partition_point(other => other < place), place)
}

test "orders stop at the horizon, and each is filled once" {
  var open = Orders()
  open.look_ahead(List.filled_by(5000, k => if k % 1000 == 5 { Yarn.gold } else { Yarn.sky }), 0)
  expect open.fill(:gold, 6, 1004) is none
  expect open.fill(:gold, 6, 9999) == 1005
  expect open.fill(:gold, 0, 9999) == 5
  expect open.first(:gold) is none
}
