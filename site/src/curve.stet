// The line that a thread follows across the table.
import shading { Vec2 }

const spacing: F32 = 6

// The points are evenly spaced, so a bead's position is found without a search.
pub type Curve { pub readonly points: List<Vec2>, pub readonly length: F32 } where points.size >= 2

// Follows a line that was drawn by hand, with its wobbles smoothed out. The ends stay put.
pub fn Curve.through(drawn: [Vec2]) -> Curve {
  require drawn.size >= 2

  var points = evenly_spaced(drawn)
  for _ in 0..24 {
    for k in 1..points.size - 1 { points[k] = (points[k - 1] + points[k] + points[k + 1]) / 3 }
  }

  Curve { points: evenly_spaced(points), length: length_of(points) }
}

// Bows out to one side by a share of its length. A thread that runs back the other way with the
// same bow goes on the other side.
pub fn Curve.arc(from: Vec2, to: Vec2, bow: F32) -> Curve {
  pull = from.mix(to, 0.5) + (to - from).perpendicular() * bow
  Curve.through(List.filled_by(17, k => bezier(from, pull, to, F32(k) / 16)))
}

pub fn bezier(from: Vec2, pull: Vec2, to: Vec2, share: F32) -> Vec2 {
  from.mix(pull, share).mix(pull.mix(to, share), share)
}

fn length_of(points: [Vec2]) -> F32 {
  var length: F32 = 0
  for k in 1..points.size { length += (points[k] - points[k - 1]).length() }
  length
}

fn evenly_spaced(points: [Vec2]) -> List<Vec2> {
  steps = (length_of(points) / spacing).to_int_clamped(1, 2000)
  step = max(length_of(points), 0.001) / F32(steps)
  var spaced: List<Vec2> = [points[0]], walked: F32 = 0
  for k in 1..points.size {
    stretch = (points[k] - points[k - 1]).length()
    while spaced.size < steps and F32(spaced.size) * step < walked + stretch {
      spaced.push(points[k - 1].mix(points[k], (F32(spaced.size) * step - walked) / stretch))
    }

    walked += stretch
  }

  spaced.push(points[points.size - 1])
  spaced
}

// A point on a curve, and the way that the curve runs there.
pub data Spot { at: Vec2, heading: Vec2 }

// `share` runs from 0 at the start to 1 at the end.
pub fn Curve.spot(self, share: F32) -> Spot {
  along = shading.saturate(share) * F32(@points.size - 1)
  k = along.to_int_clamped(0, @points.size - 2)
  (before, after) = (@points[k], @points[k + 1])
  Spot { at: before.mix(after, along - F32(k)), heading: (after - before).normalize_or_zero() }
}

pub fn Curve.distance_to(self, at: Vec2) -> F32 {
  var nearest = (@points[0] - at).length()
  for point in @points { nearest = min(nearest, (point - at).length()) }
  nearest
}

test "a curve keeps its ends, and is followed at a steady pace" {
  line = Curve.through([shading.vec2(0, 0), shading.vec2(10, 0), shading.vec2(200, 0)])
  expect line.spot(0).at.x == 0 and line.spot(1).at.x == 200
  expect (line.spot(0.25).at.x - 50).abs() < 0.1 and (line.length - 200).abs() < 0.1
}

test "a line that goes nowhere still makes a curve" {
  expect Curve.through([shading.vec2(5, 5), shading.vec2(5, 5)]).spot(0.5).at == shading.vec2(5, 5)
}
