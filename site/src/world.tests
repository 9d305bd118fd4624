import ./beads
import ./hand { Refusal }
import ./report { Report, Whereabouts }
import ./yarn { Tally }

fn run_for(edit state: World, seconds: Int) {
  for _ in 0..seconds * 4 { state.step(0.25) }
}

test "the helper begins after three seconds" {
  var state = World()
  run_for(edit state, 2)
  expect not state.job.machine.stock.has_begun
  run_for(edit state, 2)
  expect state.job.machine.stock.has_begun
}

test "someone who starts to paint is left to finish" {
  var state = World()
  state.obey(:press(state.camera.to_window(vec2(1552, 215))))
  run_for(edit state, 10)
  expect state.helper is none and not state.job.machine.stock.has_begun
}

test "a stall is forgotten when the bench changes under it" {
  var state = World()
  state.obey(:set_pace(:racing))
  while state.stall is none { state.step(0.25) }
  state.obey(:choose_tool(:snip))
  state.obey(:press(state.camera.to_window(vec2(700, 730))))
  expect state.stall is none and state.job.machine.bench.spool_ids().size == 4
}

test "painting what has been knitted is refused, and says why" {
  var state = World()
  run_for(edit state, 30)
  expect state.obey(:press(state.camera.to_window(vec2(1552, 465)))) fails Refusal.too_late
  expect not state.job.can_undo()
}

type Across = Int where 450 <= it <= 1850
type Down = Int where 0 <= it <= 900

data Play {
  tool: Tool,
  color: Yarn,
  from: (Across, Down),
  to: (Across, Down),
  is_from_node: Bool,
  undoes: Bool,
}

fn play(edit state: World, move: Play) {
  (start, end) = (vec2(F32(move.from.0), F32(move.from.1)), vec2(F32(move.to.0), F32(move.to.1)))
  network = copy state.job.machine.bench
  nearest = network.nodes[network.nearest(start, (_, _) => true) else 0].at
  commands: List<Command> = [
    :choose_tool(move.tool),
    :choose_color(move.color),
    :press(state.camera.to_window(if move.is_from_node { nearest } else { start })),
    :move(state.camera.to_window(end)),
    :lift,
    if move.undoes { :undo } else { :mend },
  ]
  for command in commands {
    state.obey(command) catch _ {}
  }
}

test "whatever the pointer does, all fifty thousand stitches are accounted for and drawn" (
  moves: [Play; 8],
) {
  set_time_limit(5m)
  var state = World()
  state.obey(:set_pace(:quick))
  state.obey(:play_or_pause)
  for move in moves {
    run_for(edit state, 1)
    play(edit state, move)
    Whereabouts { sweater, threads, spools, knitted } = Report.of(state).whereabouts
    expect sweater + threads + spools + knitted == 50_000
    expect beads.all(state.job.machine, state.layout).size == threads
    expect Tally.of(state.job.machine.stock.pattern) == Tally.of(state.job.machine.stock.original)
  }
}
