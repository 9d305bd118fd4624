// What's said and shown while the needles wait, and the beads still move.
import shading { Vec2, vec2 }
import ./bench { Bench }
import ./designs { Design }
import ./report { Report }
import ./sweaters { Sweater }
import ./world { World }

const first_ring = vec2(660, 400)
const second_ring = vec2(835, 530)
const upper_left_spool = vec2(745, 170)

const glowing =
  "Glowing stitches are wanted soon, and the rest wait on spools. You can still paint."

fn table_with(sweater: Sweater, design: Design) -> World {
  var state = World()
  state.obey(:set_hands_free(false))
  state.obey(:choose_sweater(sweater))
  state.obey(:choose_design(design))
  if state.job.is_short() { state.obey(:make_do) }
  state
}

fn snip_between(edit state: World, from: Vec2, to: Vec2) {
  network = state.job.machine.bench
  thread = network.threads.values()
      .first_where(it => network.nodes[it.from].at == from and network.nodes[it.to].at == to)
    else panic("there's such a thread")
  middle = state.camera.to_window(thread.curve.spot(0.5).at)
  state.obey(:choose_tool(:snip))
  state.obey(:press(middle))
  state.obey(:lift)
}

// The first ring's only way on is through one spool, so beads trickle for minutes.
fn trickling_sheep() -> World {
  var state = table_with(:argyle, :sheep)
  snip_between(edit state, first_ring, second_ring)
  snip_between(edit state, upper_left_spool, second_ring)
  state.obey(:play_or_pause)
  state
}

fn run_for(edit state: World, seconds: Int) {
  for _ in 0..seconds * 4 { state.step(0.25) }
}

fn message(state: World) -> Text { Report.of(state).message() }

fn has_advice(state: World) -> Bool { Report.of(state).callout is not none }

test "a wait is told of after ten seconds, and gets advice after a minute" {
  var state = trickling_sheep()
  run_for(edit state, 8)
  expect message(state) == glowing
  for seconds in [4, 46] {
    run_for(edit state, seconds)
    expect message(state) == "Waiting: the needles want madder." and not has_advice(state)
  }

  run_for(edit state, 4)
  expect message(state) == "Waiting: the needles want madder." and has_advice(state)
  counts = Report.of(state).whereabouts
  run_for(edit state, 2)
  expect Report.of(state).whereabouts != counts
}
