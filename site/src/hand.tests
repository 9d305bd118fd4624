import shading { vec2 }

const first_ring = vec2(660, 400)
const second_ring = vec2(835, 530)

test "a thread that's let go over the bottom bar leaves no ring hidden there" {
  pieces = Layout()
  var work = Job.ready_made(pieces, :fair_isle, :fox, Bench.starter()), held = Hand()
  held.press(second_ring, edit work, pieces)
  held.move(vec2(900, 1040), edit work, pieces)
  expect held.lift(edit work) fails Refusal.no_room
  expect work.machine.bench == Bench.starter()
}

test "a second press drops the thread that was being drawn, even if it snips that thread's ring" {
  pieces = Layout()
  var work = Job.ready_made(pieces, :fair_isle, :fox, Bench.starter()), held = Hand()
  held.press(second_ring, edit work, pieces)
  held.tool = :snip
  held.press(second_ring, edit work, pieces)
  snipped = copy work.machine.bench
  held.move(first_ring + vec2(60, 0), edit work, pieces)
  held.move(first_ring, edit work, pieces)
  held.lift(edit work)
  expect snipped.node_at(second_ring, 0) is none and work.machine.bench == snipped
}
