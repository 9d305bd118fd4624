// The three brushes.
import shading { vec2 }
import test_tabs { wait }
import ./hand { Refusal }
import ./report { Report }
import ./testing/jobs { fox_job, paint_band }
import ./testing/places { brow }
import ./testing/tabs { color_at, drag, look, open_table, yarn_count }
import ./testing/worlds { move_to, press_at, run_for }
import ./world { World }

test "a dab paints the stitches under the brush and no others, and takes them from the scarf" {
  pieces = Layout()
  var work = fox_job(pieces)
  (before, spare) = (copy work.chart(), work.spare.get(:moss))
  Brush { color: :moss }.stroke(edit work, pieces, brow, brow)

  changed = List.filled_by(40_000, k => k).filter(place => work.chart()[place] != before[place])
  expect 90 <= changed.size <= 100 and work.spare.get(:moss) == spare - changed.size
  expect changed.all(place => (pieces.new_position(place) - brow).length() <= 11)
}

test "once it has begun, the brush spares what's ordered, and runs dry" {
  pieces = Layout()
  var work = fox_job(pieces)
  work.begin()
  for _ in 0..5000 { work.tick() }
  (before, fixed) = (copy work.chart(), work.machine.orders.end)

  paint_band(edit work, pieces)
  expect fixed > 1400 and work.chart()[..fixed] == before[..fixed]
  expect work.spare.get(:madder) == 0 and work.accounts.all(account => account.shortage() == 0)
}

test "a stroke that uses up its color says so, once unraveling has begun" {
  var state = World()
  has_begun = each(false, true)
  if has_begun { state.obey(:play_or_pause) }
  state.obey(:choose_width(:broad))
  press_at(edit state, vec2(1460, 150))
  move_to(edit state, vec2(1460, 430))
  if has_begun {
    expect state.obey(:lift) fails Refusal.dry
  } else {
    expect state.obey(:lift) succeeds
  }

  expect state.job.is_short() != has_begun
}

test "painting what has been knitted is refused, and says why" {
  var state = World()
  run_for(edit state, 30)
  expect press_at(edit state, vec2(1552, 465)) fails Refusal.too_late
  expect not state.job.can_undo()
}

test "the top bar says that you can still paint until 38,600 are knitted, and not after" {
  set_time_limit(3m)
  glowing = "Glowing stitches are wanted soon, and the rest wait on spools."
  var state = World(), seen = Set<Int>()
  state.obey(:play_or_pause)
  while not state.job.machine.is_finished() {
    knitted = state.job.machine.stock.knitted.size
    state.step(if 38_400 < knitted < 38_800 { 0.004 } else { 0.25 })
    state.obey(:mend)
    news = Report.of(state)
    if news.stage != :running { continue }
    seen.add(news.whereabouts.knitted)
    expect news.message()
      == if news.whereabouts.knitted < 38_600 { "{glowing} You can still paint." } else { glowing }
  }

  expect seen.has(38_599) and seen.has(38_600)
}

// ## On the page

test "the pointer paints the chart, and the stroke can be undone" with test_tabs {
  set_time_limit(10m)
  tab = open_table()
  tab.click("Paint in moss")
  drag(tab, [vec2(1500, 215), vec2(1600, 215)])
  look(tab)
  painted = color_at(tab, brow)
  expect painted.g > painted.r + 20 and yarn_count(tab, :moss) != "1,373 spare"

  tab.click("Undo")
  wait(100ms)
  expect yarn_count(tab, :moss) == "1,373 spare" and tab.is_disabled("Undo")
}
