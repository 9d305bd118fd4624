// Thread, Spool and Snip, and what becomes of a table that has been built with them.
import shading { vec2 }
import ./bench { Bench }
import ./hand { Hand, Refusal, Tool }
import ./layout { Layout }
import ./testing/jobs { fox_job }
import ./testing/places { bare_table, brow, first_ring, second_ring }
import ./testing/worlds { Choice, choose, paint, press_and_lift, press_at, run_to_stall }
import ./world { World }

test "a thread that's let go over the bottom bar leaves no ring hidden there" {
  pieces = Layout()
  var work = fox_job(pieces), held = Hand()
  held.press(second_ring, edit work, pieces)
  held.move(vec2(900, 1040), edit work, pieces)
  expect held.lift(edit work) fails Refusal.no_room
  expect work.machine.bench == Bench.starter()
}

test "a second press drops the thread that was being drawn, even if it snips that thread's ring" {
  pieces = Layout()
  var work = fox_job(pieces), held = Hand()
  held.press(second_ring, edit work, pieces)
  held.tool = :snip
  held.press(second_ring, edit work, pieces)
  snipped = copy work.machine.bench
  held.move(first_ring + vec2(60, 0), edit work, pieces)
  held.move(first_ring, edit work, pieces)
  held.lift(edit work)
  expect snipped.node_at(second_ring, 0) is none and work.machine.bench == snipped
}

// ## Keeping a table

test "the next sweater is unraveled on the table that someone has built" {
  var state = World()
  state.obey(:choose_tool(:spool))
  press_at(edit state, vec2(540, 850))
  state.obey(:next_sweater)
  expect state.job.machine.bench.spool_ids().size == 6
}

test "a table that only advice has changed is cleared for the next sweater" {
  var state = World()
  run_to_stall(edit state)
  state.obey(:mend)
  expect state.job.machine.bench != Bench.starter()
  state.obey(:next_sweater)
  expect state.job.machine.bench == Bench.starter()
}

test "whatever is chosen or undone, a table that was changed by hand stays as it is" (
  tool: Tool,
  turns: [(Choice, Bool); 3],
) {
  set_time_limit(3m)
  var state = World()
  paint(edit state, :moss, [brow])
  state.obey(:choose_tool(tool))
  press_and_lift(edit state, [if tool == :spool { bare_table } else { second_ring }, bare_table])
  built = copy state.job.machine.bench
  expect built != Bench.starter()

  for (choice, undoes) in turns {
    choose(edit state, choice)
    if undoes {
      state.obey(:undo) catch Refusal(_) {}
    }

    expect state.job.machine.bench == built
  }
}
