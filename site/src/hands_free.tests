// Hands-free.
import shading { vec2 }
import test_tabs { becomes_true, wait }
import ./testing/places { brow, high_moon }
import ./testing/tabs {
  color_at, counts_shown, look, open_hands_free, status, wound_yarn, yarn_at, yarn_of,
}
import ./testing/worlds { press_at, run_for }
import ./world { World }

test "Hands-free begins after three seconds" {
  var state = World()
  run_for(edit state, 2)
  expect not state.job.machine.stock.has_begun
  run_for(edit state, 2)
  expect state.job.machine.stock.has_begun
}

test "someone who starts to paint is left to finish" {
  var state = World()
  press_at(edit state, brow)
  run_for(edit state, 10)
  expect state.hands_free is none and not state.job.machine.stock.has_begun
}

// ## On the page

test "left alone, it knits the fox and its scarf, and fetches the next sweater" with test_tabs {
  set_time_limit(10m)
  tab = open_hands_free()
  expect tab.is_visible("Starting in 3")
  tab.set_frame_rate(4)
  tab.click("10×")
  expect becomes_true(
    3m,
    () => status(tab) == "Glowing stitches are wanted soon, and the rest wait on spools.",
  )
  expect 38_600 <= counts_shown(tab)[3] < 40_000
  expect becomes_true(3m, () => tab.is_visible("Next sweater"))
  tab.set_frame_rate(20)
  wait(1s)
  look(tab)
  expect counts_shown(tab) == [0, 0, 0, 50_000]
  expect status(tab) == "Finished: a sweater and a scarf, with not one stitch left over."
  expect yarn_at(tab, vec2(285, 500)) is none and wound_yarn(tab).is_empty()

  // The knitting is far brighter than its chart.
  (fur, moonlight) = (color_at(tab, brow), color_at(tab, high_moon))
  expect yarn_of(fur) == :madder
    and fur.r > 160
    and yarn_of(moonlight) == :gold
    and moonlight.r > 190
  expect List
    .filled_by(12, k => color_at(tab, vec2(1320 + F32(k) * 7, 556)))
    .any(seen => seen.r > 190)

  wait(15s)
  expect tab.value("Old sweater") == "icelandic" and tab.value("New design") == "sunrise"
}
