fn run_for(edit state: World, seconds: Int) {
  for _ in 0..seconds * 4 { state.step(0.25) }
}

test "the helper begins after three seconds" {
  var state = World()
  run_for(edit state, 2)
  expect not state.job.machine.stock.has_begun
  run_for(edit state, 2)
  expect state.job.machine.stock.has_begun
}

test "someone who starts to paint is left to finish" {
  var state = World()
  state.obey(:press(state.camera.to_window(vec2(1552, 215))))
  run_for(edit state, 10)
  expect state.helper is none and not state.job.machine.stock.has_begun
}

test "a stall is forgotten when the bench changes under it" {
  var state = World()
  state.obey(:set_pace(:racing))
  while state.stall is none { state.step(0.25) }
  state.obey(:choose_tool(:snip))
  state.obey(:press(state.camera.to_window(vec2(700, 730))))
  expect state.stall is none and state.job.machine.bench.spool_ids().size == 4
}
