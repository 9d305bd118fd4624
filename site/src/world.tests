// Starting, pausing and starting over, and that the counts always add up.
import test_tabs { css, wait }
import ./beads
import ./hand { Refusal }
import ./report { Report, Whereabouts }
import ./testing/places { brow, high_moon }
import ./testing/tabs { counts_shown, open_table, status }
import ./testing/worlds { press_and_lift, run_for }
import ./yarn { Tally }

// Only this module can reach into a world's job, so these two are here for the tests of others.
pub fn give_chart(edit state: World, colors: [Yarn]) {
  state.job.change_chart(state.layout, colors)
}

pub fn give_bench(edit state: World, take network: Bench) { state.job.set_bench(network) }

test "a new job isn't paused, however it's begun" {
  var state = World()
  press_and_lift(edit state, [brow, high_moon])
  state.obey(:choose_design(:fox))
  state.obey(:play_or_pause)
  state.obey(:play_or_pause)
  expect Report.of(state).stage == :paused

  // The undo brings back the painting that the fox replaced.
  state.obey(
    each(Command.start_over, :choose_sweater(:argyle), :choose_design(:sheep), :next_sweater, :undo)
  )
  expect not state.job.machine.stock.has_begun
  state.obey(:make_do)
  state.obey(:play_or_pause)
  state.step(1)
  expect Report.of(state).stage == :running and Report.of(state).whereabouts.threads > 0
}

type Across = Int where 450 <= it <= 1850
type Down = Int where 0 <= it <= 900

data Play {
  tool: Tool,
  color: Yarn,
  from: (Across, Down),
  to: (Across, Down),
  is_from_node: Bool,
  undoes: Bool,
}

fn play(edit state: World, move: Play) {
  (start, end) = (vec2(F32(move.from.0), F32(move.from.1)), vec2(F32(move.to.0), F32(move.to.1)))
  network = copy state.job.machine.bench
  nearest = network.nodes[network.nearest(start, (_, _) => true) else 0].at
  state.obey(:choose_tool(move.tool))
  state.obey(:choose_color(move.color))
  press_and_lift(edit state, [if move.is_from_node { nearest } else { start }, end]) catch _ {}
  state.obey(if move.undoes { :undo } else { :mend }) catch _ {}
}

test "whatever the pointer does, all fifty thousand stitches are accounted for and drawn" (
  moves: [Play; 8],
) {
  set_time_limit(5m)
  var state = World()
  state.obey(:set_pace(:quick))
  state.obey(:play_or_pause)
  for move in moves {
    run_for(edit state, 1)
    play(edit state, move)
    Whereabouts { sweater, threads, spools, knitted } = Report.of(state).whereabouts
    expect sweater + threads + spools + knitted == 50_000
    expect beads.all(state.job.machine, state.layout).size == threads
    expect Tally.of(state.job.machine.stock.pattern) == Tally.of(state.job.machine.stock.original)
  }
}

// ## On the page

test "the counts follow the stitches, and stand still during a pause" with test_tabs {
  set_time_limit(10m)
  tab = open_table()
  expect tab.texts(css("dd")) == ["50,000", "0", "0", "0"]
  tab.click("Unravel")
  wait(10s)
  tab.click("Pause")
  wait(100ms)
  counts = counts_shown(tab)
  expect counts.sum() == 50_000 and counts.all(count => count > 0) and 47_500 < counts[0] < 47_700

  wait(2s)
  expect counts_shown(tab) == counts and status(tab) == "Paused."
  tab.click("Start over")
  wait(100ms)
  expect counts_shown(tab) == [50_000, 0, 0, 0]
}

test "a job that follows a paused one runs when it's unraveled" with test_tabs {
  set_time_limit(10m)
  tab = open_table()
  tab.click("Unravel")
  wait(100ms)
  tab.click("Pause")
  wait(100ms)
  if each(true, false) {
    tab.click("Start over")
  } else {
    tab.type("Old sweater", "icelandic")
    tab.type("New design", "sunrise")
  }

  wait(100ms)
  tab.click("Unravel")
  tab.set_frame_rate(4)
  wait(15s)
  expect tab.is_visible("Pause") and counts_shown(tab)[3] > 0
}
