// Thread, Spool and Snip, and what becomes of a table that has been built with them.
import shading { Vec2, vec2 }
import test_tabs
import ./bench { Bench }
import ./camera { Bars }
import ./hand { Hand, Refusal, Tool }
import ./layout { Layout }
import ./report { Report }
import ./testing/jobs { fox_job }
import ./testing/places { bare_table, brow, first_ring, second_ring, silver_ring }
import ./testing/tabs { drag, is_lit_near, look, open_table }
import ./testing/worlds { Choice, choose, paint, press_and_lift, press_at, run_to_stall }
import ./world { World }

test "a thread that's let go over the bottom bar leaves no ring hidden there" {
  pieces = Layout()
  var work = fox_job(pieces), held = Hand()
  held.press(second_ring, edit work, pieces)
  held.move(vec2(900, 1040), edit work, pieces)
  expect held.lift(edit work) fails Refusal.no_room
  expect work.machine.bench == Bench.starter()
}

test "a second press drops the thread that was being drawn, even if it snips that thread's ring" {
  pieces = Layout()
  var work = fox_job(pieces), held = Hand()
  held.press(second_ring, edit work, pieces)
  held.tool = :snip
  held.press(second_ring, edit work, pieces)
  snipped = copy work.machine.bench
  held.move(first_ring + vec2(60, 0), edit work, pieces)
  held.move(first_ring, edit work, pieces)
  held.lift(edit work)
  expect snipped.node_at(second_ring, 0) is none and work.machine.bench == snipped
}

test "what's refused says why, and leaves the table and Hands-free as they were" {
  var state = World()
  expect state.obey(:undo) succeeds
  refusals: List<(Tool, List<Vec2>, Text)> = [
    (:thread, [silver_ring], "The silver ring only leads to the needles."),
    (
      :thread,
      [first_ring, second_ring],
      "That thread is there already, or the table can't take any more.",
    ),
    (:snip, [first_ring], "The first and last rings have to stay."),
    (:snip, [silver_ring], "The first and last rings have to stay."),
  ]
  for (tool, places, words) in refusals {
    state.obey(:choose_tool(tool))
    expect press_and_lift(edit state, places) fails refusal and refusal.message() == words
  }

  expect state.job.machine.bench == Bench.starter() and Report.of(state).is_hands_free
}

type Side = Int where 320 <= it <= 2000
type Bar = Int where 40 <= it <= 150

type Across = Int where 450 <= it <= 1850

// A dragged pointer is followed beyond the window's edges.
type Anywhere = Int where -2000 <= it <= 3000

test "wherever a ring or a spool is put, it's between the bars in a window of any shape" (
  across: Across,
  down: Anywhere,
  width: Side,
  height: Side,
  top: Bar,
  bottom: Bar,
) {
  var state = World()
  at = vec2(F32(across), F32(down))
  for tool in [Tool.thread, :spool] {
    state.obey(:choose_tool(tool))
    from = if tool == :thread { second_ring } else { at - vec2(100, 0) }
    press_and_lift(edit state, [from, at]) catch _ {}
  }

  state.camera.resize(vec2(F32(width), F32(height)))
  state.camera.bars = Bars { top: F32(top), bottom: F32(bottom) }
  for _, node in state.job.machine.bench.nodes {
    pixel = state.camera.to_window(node.at)
    expect 0 <= pixel.x <= F32(width) and F32(top) <= pixel.y <= F32(height - bottom)
  }
}

// ## Keeping a table

test "the next sweater is unraveled on the table that someone has built" {
  var state = World()
  state.obey(:choose_tool(:spool))
  press_at(edit state, vec2(540, 850))
  state.obey(:next_sweater)
  expect state.job.machine.bench.spool_ids().size == 6
}

test "a table that only advice has changed is cleared for the next sweater" {
  var state = World()
  run_to_stall(edit state)
  state.obey(:mend)
  expect state.job.machine.bench != Bench.starter()
  state.obey(:next_sweater)
  expect state.job.machine.bench == Bench.starter()
}

test "whatever is chosen or undone, a table that was changed by hand stays as it is" (
  tool: Tool,
  turns: [(Choice, Bool); 3],
) {
  set_time_limit(3m)
  var state = World()
  paint(edit state, :moss, [brow])
  state.obey(:choose_tool(tool))
  press_and_lift(edit state, [if tool == :spool { bare_table } else { second_ring }, bare_table])
  built = copy state.job.machine.bench
  expect built != Bench.starter()

  for (choice, undoes) in turns {
    choose(edit state, choice)
    if undoes {
      state.obey(:undo) catch Refusal(_) {}
    }

    expect state.job.machine.bench == built
  }
}

// ## On the page

test "a thread, a junction and a spool can be added, and snipped away" with test_tabs {
  set_time_limit(10m)
  (middle, junction, spool) = (vec2(868, 695), bare_table, vec2(540, 850))
  tab = open_table()
  drag(tab, [second_ring, middle, junction])
  tab.click("Spool")
  drag(tab, [spool])
  drag(tab, [vec2(300, 300)])
  expect tab.is_visible("There's no room for that here.")
  look(tab)
  added = [middle, junction + vec2(15, 0), spool + vec2(0, 48)]
  expect added.all(at => is_lit_near(tab, at))

  tab.click("Snip")
  drag(tab, [junction])
  drag(tab, [spool])
  look(tab)
  expect added.all(at => not is_lit_near(tab, at))
}
