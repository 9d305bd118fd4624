import ./beads
import ./camera { Bars }
import ./hand { Refusal }
import ./report { Report, Whereabouts }
import ./testing/machines { stripes }
import ./testing/places { brow, first_ring, lower_left_spool, second_ring }
import ./testing/worlds {
  message, move_to, press_and_lift, press_at, run_for, run_to_stall, table_with,
}
import ./yarn { Tally }

test "the helper begins after three seconds" {
  var state = World()
  run_for(edit state, 2)
  expect not state.job.machine.stock.has_begun
  run_for(edit state, 2)
  expect state.job.machine.stock.has_begun
}

test "someone who starts to paint is left to finish" {
  var state = World()
  press_at(edit state, brow)
  run_for(edit state, 10)
  expect state.helper is none and not state.job.machine.stock.has_begun
}

test "a stall is forgotten when the bench changes under it" {
  var state = World()
  state.obey(:set_pace(:racing))
  run_to_stall(edit state)
  state.obey(:choose_tool(:snip))
  press_at(edit state, lower_left_spool)
  expect state.stall is none and state.job.machine.bench.spool_ids().size == 4
}

test "painting what has been knitted is refused, and says why" {
  var state = World()
  run_for(edit state, 30)
  expect press_at(edit state, vec2(1552, 465)) fails Refusal.too_late
  expect not state.job.can_undo()
}

test "the top bar says that you can still paint until 38,600 are knitted, and not after" {
  set_time_limit(3m)
  glowing = "Glowing stitches are wanted soon, and the rest wait on spools."
  var state = World(), seen = Set<Int>()
  state.obey(:play_or_pause)
  while not state.job.machine.is_finished() {
    knitted = state.job.machine.stock.knitted.size
    state.step(if 38_400 < knitted < 38_800 { 0.004 } else { 0.25 })
    state.obey(:mend)
    news = Report.of(state)
    if news.stage != :running { continue }
    seen.add(news.whereabouts.knitted)
    expect news.message()
      == if news.whereabouts.knitted < 38_600 { "{glowing} You can still paint." } else { glowing }
  }

  expect seen.has(38_599) and seen.has(38_600)
}

test "a new job isn't paused, however it's begun" {
  var state = World()
  press_and_lift(edit state, [brow, vec2(1552, 135)])
  state.obey(:choose_design(:fox))
  state.obey(:play_or_pause)
  state.obey(:play_or_pause)
  expect Report.of(state).stage == :paused

  // The undo brings back the painting that the fox replaced.
  state.obey(
    each(Command.start_over, :choose_sweater(:argyle), :choose_design(:sheep), :next_sweater, :undo)
  )
  expect not state.job.machine.stock.has_begun
  state.obey(:make_do)
  state.obey(:play_or_pause)
  state.step(1)
  expect Report.of(state).stage == :running and Report.of(state).whereabouts.threads > 0
}

test "a stroke that uses up its color says so, once unraveling has begun" {
  var state = World()
  has_begun = each(false, true)
  if has_begun { state.obey(:play_or_pause) }
  state.obey(:choose_width(:broad))
  press_at(edit state, vec2(1460, 150))
  move_to(edit state, vec2(1460, 430))
  if has_begun {
    expect state.obey(:lift) fails Refusal.dry
  } else {
    expect state.obey(:lift) succeeds
  }

  expect state.job.is_short() != has_begun
}

test "every color that's short is named, with how many stitches it lacks" {
  var state = World()
  supply = Tally.of(state.job.machine.stock.original)
  short = stripes([
    (:cream, supply.get(:cream) + 1),
    (:gold, supply.get(:gold) + 1234),
    (:sky, supply.get(:sky) + 20),
  ])
  state.job.recolor(state.layout, short + stripes([(:indigo, 40_000 - short.size)]))
  expect message(state)
    == "This pattern is short of 1 cream, 1,234 gold and 20 sky, so the pink stripes have no yarn."
  state.obey(:play_or_pause)
  run_for(edit state, 5)
  expect Report.of(state).whereabouts.sweater == 50_000
}

test "three short colors are listed with a comma, and two with none" {
  (design, lacking) = each(
    (Design.sunrise, "5,469 cream, 1,965 madder and 254 sky"),
    (Design.sheep, "5,981 moss and 7,294 sky"),
  )
  var state = World()
  state.obey(:choose_design(design))
  expect message(state) == "This pattern is short of {lacking}, so the pink stripes have no yarn."
}

test "a stall on a full table says so, and snipping something brings the advice back" {
  var state = World()
  var network = state.job.machine.bench
  for k in 0..200 {
    _ = network.add_node(:junction, vec2(F32(510 + k % 19 * 45), F32(830 + k / 19 * 45)))
  }

  expect network.nodes.size == 64
  state.job.set_bench(network)
  state.obey(:play_or_pause)
  run_to_stall(edit state)
  stalled = "Stalled: the needles want cream, but the moss ahead of it has nowhere to go."
  expect message(state) == "{stalled} The table is full, so snip something away."
  expect Report.of(state).callout is none

  state.obey(:choose_tool(:snip))
  press_at(edit state, vec2(600, 830))
  run_for(edit state, 1)
  expect message(state) == stalled
  expect Report.of(state).callout?.label == "Add a spool"
}

type Across = Int where 450 <= it <= 1850
type Down = Int where 0 <= it <= 900

data Play {
  tool: Tool,
  color: Yarn,
  from: (Across, Down),
  to: (Across, Down),
  is_from_node: Bool,
  undoes: Bool,
}

fn play(edit state: World, move: Play) {
  (start, end) = (vec2(F32(move.from.0), F32(move.from.1)), vec2(F32(move.to.0), F32(move.to.1)))
  network = copy state.job.machine.bench
  nearest = network.nodes[network.nearest(start, (_, _) => true) else 0].at
  state.obey(:choose_tool(move.tool))
  state.obey(:choose_color(move.color))
  press_and_lift(edit state, [if move.is_from_node { nearest } else { start }, end]) catch _ {}
  state.obey(if move.undoes { :undo } else { :mend }) catch _ {}
}

test "whatever the pointer does, all fifty thousand stitches are accounted for and drawn" (
  moves: [Play; 8],
) {
  set_time_limit(5m)
  var state = World()
  state.obey(:set_pace(:quick))
  state.obey(:play_or_pause)
  for move in moves {
    run_for(edit state, 1)
    play(edit state, move)
    Whereabouts { sweater, threads, spools, knitted } = Report.of(state).whereabouts
    expect sweater + threads + spools + knitted == 50_000
    expect beads.all(state.job.machine, state.layout).size == threads
    expect Tally.of(state.job.machine.stock.pattern) == Tally.of(state.job.machine.stock.original)
  }
}

type Side = Int where 320 <= it <= 2000
type Bar = Int where 40 <= it <= 150

// A dragged pointer is followed beyond the window's edges.
type Anywhere = Int where -2000 <= it <= 3000

test "wherever a ring or a spool is put, it's between the bars in a window of any shape" (
  across: Across,
  down: Anywhere,
  width: Side,
  height: Side,
  top: Bar,
  bottom: Bar,
) {
  var state = World()
  at = vec2(F32(across), F32(down))
  for tool in [Tool.thread, :spool] {
    state.obey(:choose_tool(tool))
    from = if tool == :thread { second_ring } else { at - vec2(100, 0) }
    press_and_lift(edit state, [from, at]) catch _ {}
  }

  state.camera.resize(vec2(F32(width), F32(height)))
  state.camera.bars = Bars { top: F32(top), bottom: F32(bottom) }
  for _, node in state.job.machine.bench.nodes {
    pixel = state.camera.to_window(node.at)
    expect 0 <= pixel.x <= F32(width) and F32(top) <= pixel.y <= F32(height - bottom)
  }
}

// ## Threads that lead back

// Leaves the job to the helper at 1×. The counts may only stand still for `patience` seconds at a
// stall, and every thread has to be there at the end.
fn expect_to_finish(edit state: World, patience: Int = 60) {
  threads = copy state.job.machine.bench.threads
  state.obey(:set_hands_free(true))
  var news = Report.of(state), seconds_still = 0
  while news.stage != :finished {
    run_for(edit state, 1)
    before = replace(edit news, Report.of(state))
    is_still = news.whereabouts == before.whereabouts and news.stage is not :stalled(_)
    seconds_still = if is_still { seconds_still + 1 } else { 0 }
    if seconds_still == patience {
      panic("it stopped at {news.whereabouts.knitted}, with no stall")
    }

    if news.stage is :stalled(_) { expect news.callout is not none }
  }

  expect news.whereabouts == Whereabouts { sweater: 0, threads: 0, spools: 0, knitted: 50_000 }
  expect news.message() == "Finished: a sweater and a scarf, with not one stitch left over."
  expect Tally.of(state.job.machine.stock.knitted) == Tally.of(state.job.machine.stock.original)
  expect threads.all((id, thread) => state.job.machine.bench.threads.get(id) == thread)
}

test "a job is finished with a thread from the second ring back to the first" {
  set_time_limit(3m)
  (sweater, design): (Sweater, Design) =
    each((:argyle, :sheep), (:argyle, :sunrise), (:icelandic, :stripes))
  var state = table_with(sweater, design, makes_do: true)
  press_and_lift(edit state, [second_ring, first_ring])
  expect_to_finish(edit state)
}

test "a job is finished when the thread back is drawn during the knitting" {
  set_time_limit(3m)
  var state = table_with(:argyle, :sheep, makes_do: true)
  state.obey(:play_or_pause)
  while state.job.machine.stock.knitted.size < 1000 {
    state.step(0.25)
    if state.stall is not none { state.obey(:mend) }
  }

  press_and_lift(edit state, [second_ring, first_ring])
  expect_to_finish(edit state)
}

test "a job is finished when the way back is through a new ring" {
  set_time_limit(3m)
  new_ring = vec2(890, 780)
  var state = table_with(:argyle, :sunrise, makes_do: true)
  press_and_lift(edit state, [second_ring, new_ring])
  press_and_lift(edit state, [new_ring, first_ring])
  expect_to_finish(edit state)
}

test "a job is finished when the thread back goes all round the table" {
  set_time_limit(3m)
  var state = table_with(:argyle, :sunrise, makes_do: true)
  corners = [vec2(835, 900), vec2(1270, 900), vec2(1270, 60), vec2(660, 60)]
  press_and_lift(edit state, [second_ring] + corners + [first_ring])
  expect_to_finish(edit state, patience: 300)
}

test "with nothing drawn, the fox's first stall asks for a spool, and the job is finished" {
  set_time_limit(3m)
  var state = table_with(:fair_isle, :fox, makes_do: true)
  state.obey(:play_or_pause)
  run_to_stall(edit state)
  news = Report.of(state)
  expect news.message()
    == "Stalled: the needles want cream, but the moss ahead of it has nowhere to go."
  expect news.callout?.label == "Add a spool"
  expect_to_finish(edit state)
}
