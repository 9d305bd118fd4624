import shading { vec2 }

const second_ring = vec2(835, 530)

test "a thread that's let go over the bottom bar leaves no ring hidden there" {
  pieces = Layout()
  var work = Job.ready_made(pieces, :fair_isle, :fox, Bench.starter()), held = Hand()
  held.press(second_ring, edit work, pieces)
  held.move(vec2(900, 1040), edit work, pieces)
  expect held.lift(edit work) fails Refusal.no_room
  expect work.machine.bench == Bench.starter()
}
