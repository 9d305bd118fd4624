import shading { vec2 }
import ./testing/places { first_ring, moon, second_ring }

test "a thread that's let go over the bottom bar leaves no ring hidden there" {
  pieces = Layout()
  var work = Job.ready_made(pieces, :fair_isle, :fox, Bench.starter()), held = Hand()
  held.press(second_ring, edit work, pieces)
  held.move(vec2(900, 1040), edit work, pieces)
  expect held.lift(edit work) fails Refusal.no_room
  expect work.machine.bench == Bench.starter()
}

test "a second press drops the thread that was being drawn, even if it snips that thread's ring" {
  pieces = Layout()
  var work = Job.ready_made(pieces, :fair_isle, :fox, Bench.starter()), held = Hand()
  held.press(second_ring, edit work, pieces)
  held.tool = :snip
  held.press(second_ring, edit work, pieces)
  snipped = copy work.machine.bench
  held.move(first_ring + vec2(60, 0), edit work, pieces)
  held.move(first_ring, edit work, pieces)
  held.lift(edit work)
  expect snipped.node_at(second_ring, 0) is none and work.machine.bench == snipped
}

test "a Fill may use the very last of a yarn, and letting go doesn't say that it has run out" {
  (pieces, lacking) = (Layout(), each(0, 1))
  var work = Job.ready_made(pieces, :fair_isle, :fox, Bench.starter()), held = Hand()

  // The moon's 1,602 stitches would leave 201 of sky.
  var colors = copy work.colors()
  indigo = List.filled_by(40_000, k => k).filter(place => colors[place] == :indigo)
  for place in indigo[..201 + lacking] { colors[place] = :sky }
  work.recolor(pieces, colors)
  work.begin()

  held.choose_recoloring(:fill)
  held.brush.color = :sky
  if lacking == 0 {
    held.press(moon, edit work, pieces)
    expect work.spare.get(:sky) == 0
  } else {
    expect held.press(moon, edit work, pieces) fails Refusal.short(_)
    expect work.colors() == colors
  }

  expect held.lift(edit work) succeeds
}
