// What's said and shown in a stall, and that taking the advice finishes the job.
import shading { vec2 }
import test_tabs { becomes_true, css, wait }
import ./designs { Design }
import ./report { Report, Whereabouts }
import ./sweaters { Sweater }
import ./testing/places { first_ring, lower_left_spool, second_ring }
import ./testing/tabs {
  color_at, counts_shown, drag, is_lit_near, look, open_table, status, unravel_to_first_stall,
}
import ./testing/worlds {
  fresh_table, is_stalled, knit_to_the_end, message, pause_at_first_stall, press_and_lift, press_at,
  run_for, run_to_stall, table_with,
}
import ./world { World }
import ./yarn { Tally }

test "a stall is forgotten when the bench changes under it" {
  var state = World()
  state.obey(:set_pace(:racing))
  run_to_stall(edit state)
  state.obey(:choose_tool(:snip))
  press_at(edit state, lower_left_spool)
  expect not is_stalled(state) and state.job.machine.bench.spool_ids().size == 4
}

test "a stall on a full table says so, and snipping something brings the advice back" {
  var state = World()
  var network = state.job.machine.bench
  for k in 0..200 {
    _ = network.add_node(:junction, vec2(F32(510 + k % 19 * 45), F32(830 + k / 19 * 45)))
  }

  expect network.nodes.size == 64
  world.give_bench(edit state, network)
  state.obey(:play_or_pause)
  run_to_stall(edit state)
  stalled = "Stalled: the needles want cream, but the moss ahead of it has nowhere to go."
  expect message(state) == "{stalled} The table is full, so snip something away."
  expect Report.of(state).callout is none

  state.obey(:choose_tool(:snip))
  press_at(edit state, vec2(600, 830))
  run_for(edit state, 1)
  expect message(state) == stalled
  expect Report.of(state).callout?.label == "Add a spool"
}

// ## Taking the advice

// Leaves the job to Hands-free at 1×. The counts may only stand still for `patience` seconds at a
// stall, and every thread has to be there at the end.
fn expect_to_finish(edit state: World, patience: Int = 60) {
  threads = copy state.job.machine.bench.threads
  state.obey(:set_hands_free(true))
  var news = Report.of(state), seconds_still = 0
  while news.stage != :finished {
    run_for(edit state, 1)
    before = replace(edit news, Report.of(state))
    is_still = news.whereabouts == before.whereabouts and news.stage is not :stalled(_)
    seconds_still = if is_still { seconds_still + 1 } else { 0 }
    if seconds_still == patience {
      panic("it stopped at {news.whereabouts.knitted}, with no stall")
    }

    if news.stage is :stalled(_) { expect news.callout is not none }
  }

  expect news.whereabouts == Whereabouts { sweater: 0, threads: 0, spools: 0, knitted: 50_000 }
  expect news.message() == "Finished: a sweater and a scarf, with not one stitch left over."
  expect Tally.of(state.job.machine.stock.knitted) == Tally.of(state.job.machine.stock.original)
  expect threads.all((id, thread) => state.job.machine.bench.threads.get(id) == thread)
}

test "with nothing drawn, the fox's first stall asks for a spool, and the job is finished" {
  set_time_limit(3m)
  var state = table_with(:fair_isle, :fox, makes_do: true)
  state.obey(:play_or_pause)
  run_to_stall(edit state)
  news = Report.of(state)
  expect news.message()
    == "Stalled: the needles want cream, but the moss ahead of it has nowhere to go."
  expect news.callout?.label == "Add a spool"
  expect_to_finish(edit state)
}

test "advice can be taken in a pause, where it moves no stitch" {
  var state = fresh_table()
  counts = Whereabouts { sweater: 37_336, threads: 1026, spools: 8242, knitted: 3396 }
  pause_at_first_stall(edit state)
  run_for(edit state, 1)
  expect message(state) == "Paused." and Report.of(state).whereabouts == counts
  expect Report.of(state).callout?.label == "Add a spool"

  state.obey(:mend)
  run_for(edit state, 1)
  expect state.job.machine.bench.spool_ids().size == 6 and Report.of(state).callout is none
  expect message(state) == "Paused." and Report.of(state).whereabouts == counts

  state.obey(:play_or_pause)
  run_to_stall(edit state)
  news = Report.of(state)
  expect news.whereabouts.knitted == 20_739 and news.callout?.label == "Draw a shortcut"
}

test "the fox stalls five times, and the next three sweaters lead back to it with nothing to undo" {
  set_time_limit(3m)
  var state = fresh_table()
  state.obey(:play_or_pause)
  for knitted in [3396, 20_739, 20_923, 27_150, 47_926] {
    run_to_stall(edit state)
    expect Report.of(state).whereabouts.knitted == knitted and not Report.of(state).can_undo
    expect knitted != 27_150
      or message(state)
        == "Stalled: the needles want madder, which is buried under 152 stitches with nowhere to go."
    state.obey(:mend)
  }

  while not state.job.machine.is_finished() {
    state.step(0.25)
    expect Report.of(state).callout is none
  }

  pairs: List<(Sweater, Design)> = [(:icelandic, :sunrise), (:argyle, :sheep), (:fair_isle, :fox)]
  for pair in pairs {
    knit_to_the_end(edit state)
    expect not Report.of(state).can_undo
    state.obey(:next_sweater)
    news = Report.of(state)
    expect (news.sweater, news.design) == pair and not news.can_undo
    state.obey(:play_or_pause)
  }
}

// ## Threads that lead back

test "a job is finished with a thread from the second ring back to the first" {
  set_time_limit(3m)
  (sweater, design): (Sweater, Design) =
    each((:argyle, :sheep), (:argyle, :sunrise), (:icelandic, :stripes))
  var state = table_with(sweater, design, makes_do: true)
  press_and_lift(edit state, [second_ring, first_ring])
  expect_to_finish(edit state)
}

test "a job is finished when the thread back is drawn during the knitting" {
  set_time_limit(3m)
  var state = table_with(:argyle, :sheep, makes_do: true)
  state.obey(:play_or_pause)
  while state.job.machine.stock.knitted.size < 1000 {
    state.step(0.25)
    if is_stalled(state) { state.obey(:mend) }
  }

  press_and_lift(edit state, [second_ring, first_ring])
  expect_to_finish(edit state)
}

test "a job is finished when the way back is through a new ring" {
  set_time_limit(3m)
  new_ring = vec2(890, 780)
  var state = table_with(:argyle, :sunrise, makes_do: true)
  press_and_lift(edit state, [second_ring, new_ring])
  press_and_lift(edit state, [new_ring, first_ring])
  expect_to_finish(edit state)
}

test "a job is finished when the thread back goes all round the table" {
  set_time_limit(3m)
  var state = table_with(:argyle, :sunrise, makes_do: true)
  corners = [vec2(835, 900), vec2(1270, 900), vec2(1270, 60), vec2(660, 60)]
  press_and_lift(edit state, [second_ring] + corners + [first_ring])
  expect_to_finish(edit state, patience: 300)
}

// ## On the page

test "a stall shows where it is and what would mend it" with test_tabs {
  set_time_limit(10m)
  tab = open_table()
  unravel_to_first_stall(tab)
  expect status(tab)
    == "Stalled: the needles want cream, but the moss ahead of it has nowhere to go."
  look(tab)
  expect List
    .filled_by(5, k => color_at(tab, first_ring - vec2(0, 22 + F32(k))))
    .any(seen => seen.r > seen.g + 60)

  // The button is in the middle of a dashed green ring, which is 28 pixels in radius here.
  button = tab.bounding_box("Add a spool")
  ring = List.filled_by(8, k => {
    angle = 1.2 + F64(k) * 0.1
    tab.color_at(
      css("canvas"),
      button.x + button.width / 2.0 + angle.cos() * 28.3,
      button.y + button.height / 2.0 + angle.sin() * 28.3,
    )
  })

  expect ring.any(seen => seen.g > 170 and seen.g > seen.r + 30)

  knitted = counts_shown(tab)[3]
  tab.click("Add a spool")
  wait(2s)
  expect counts_shown(tab)[3] > knitted and not tab.is_visible("Add a spool")
}

test "hands-free finishes the sheep with a thread that leads back, and leaves the thread there"
    with test_tabs {
  set_time_limit(10m)
  middle = vec2(760, 400)
  tab = open_table()
  tab.type("Old sweater", "argyle")
  tab.type("New design", "sheep")
  drag(tab, [second_ring, vec2(800, 400), middle, vec2(720, 400), first_ring])
  tab.click("Hands-free")
  tab.set_frame_rate(4)
  tab.click("10×")
  expect becomes_true(3m, () => tab.is_visible("Next sweater"))
  tab.set_frame_rate(20)
  wait(1s)
  look(tab)
  expect counts_shown(tab) == [0, 0, 0, 50_000]
  expect status(tab) == "Finished: a sweater and a scarf, with not one stitch left over."
  expect [-2, 0, 2].any(down => is_lit_near(tab, middle + vec2(0, F32(down))))
}
