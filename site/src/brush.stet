// Painting the chart.
import shading { Vec2, saturate }
import ./job { Job }
import ./layout { Layout }
import ./piece
import ./yarn { Yarn, count_in }

pub table Width | label: Str     | radius: F32 {
  fine          | "Fine brush"   | 4
  medium        | "Medium brush" | 11
  broad         | "Broad brush"  | 30
}

pub data Brush { color: Yarn = :madder, width: Width = :medium, is_mirrored: Bool = false }

// Whether a point is on the chart of the new sweater, or just beside it.
pub fn is_on_chart(at: Vec2) -> Bool {
  piece.new_outline.distance(piece.new_outline.local(at)) < 0.1
}

// Paints the stitches along a line, apart from those that the needles have ordered already. Once
// unraveling has begun it's too late for a shortage, so the brush runs dry when its color is used
// up. It returns whether a stitch changed.
pub fn Brush.stroke(
  self,
  edit work: Job,
  pieces: Layout,
  from: Vec2,
  to: Vec2,
  joins_last_step: Bool = false,
) -> ignorable Bool {
  spec before = (old work).chart()
  spec first = (old work).first_free_place()

  // It only puts its own color, on stitches that it reaches and that haven't been ordered.
  claim every place, color in work.chart() {
    color == before[place]
      or (color == @color and place >= first and @reaches(pieces, place, from, to))
  }

  // It misses none of those, unless unraveling has begun and its color has run out.
  claim (work.machine.stock.has_begun and work.spare.get(@color) == 0)
    or every place in first..piece.new_size {
      work.chart()[place] == @color or not @reaches(pieces, place, from, to)
    }

  // It runs dry in the order of knitting, so it never passes a stitch by and paints a later one.
  claim every later in first..piece.new_size {
    work.chart()[later] == before[later] or every place in first..later {
      work.chart()[place] == @color or not @reaches(pieces, place, from, to)
    }
  }

  var colors = copy work.chart()
  var left = if work.machine.stock.has_begun { work.spare.get(@color) } else { colors.size }
  for place in work.first_free_place()..colors.size {
    // No stitch that it has passed is left unpainted.
    invariant every at in first..place {
      colors[at] == @color or not @reaches(pieces, at, from, to)
    }

    invariant if work.machine.stock.has_begun {
      count_in(colors, @color) + left == count_in(work.machine.stock.original, @color)
    } else {
      left >= piece.new_size - place
    }

    if left == 0 { break }
    if colors[place] == @color or not @reaches(pieces, place, from, to) { continue }
    colors[place] = @color
    left -= 1
  }

  work.change_chart(pieces, colors, joins_last_step: joins_last_step)
}

// Whether the brush passes over a stitch, or with Mirror on, over its twin.
fn Brush.reaches(self, pieces: Layout, place: Int, from: Vec2, to: Vec2) -> Bool {
  require 0 <= place < piece.new_size
  claim if not @is_mirrored { result == @covers(pieces, place, from, to) }
  claim if @is_mirrored {
    result == any passed in 0..piece.new_size {
      @covers(pieces, passed, from, to)
        and (passed == place or pieces.new_sweater.are_twins(passed, place))
    }
  }

  @covers(pieces, place, from, to)
    or (@is_mirrored
      and pieces.new_sweater.twin_of(place) is some(twin)
      and @covers(pieces, twin, from, to))
}

// Whether the brush passes over a place in the pattern, on its way along a line.
fn Brush.covers(self, pieces: Layout, place: Int, from: Vec2, to: Vec2) -> Bool {
  distance_to_line(pieces.new_position(place), from, to) <= @width.radius
}

// Whether the brush is below all the rows that can still be painted.
pub fn Brush.is_too_late(self, work: Job, pieces: Layout, at: Vec2) -> Bool {
  first = work.first_free_place()
  first == piece.new_size or (first > 0 and at.y - @width.radius > pieces.new_position(first).y)
}

fn distance_to_line(at: Vec2, from: Vec2, to: Vec2) -> F32 {
  along = saturate((at - from).dot(to - from) / max((to - from).length_squared(), 0.001))
  (at - from.mix(to, along)).length()
}
