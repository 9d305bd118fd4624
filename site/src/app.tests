// What's in the picture: the sweaters, the chart, the beads, the needles and the glasses.
import shading { Vec2, vec2 }
import test_tabs { BrowserTab, css, wait }
import ./bench { Bench, ThreadId }
import ./testing/places { brow, collar, high_moon }
import ./testing/tabs {
  color_at, look, new_hem, open_table, point_at, wound_yarn, yarn_at, yarns_across,
}
import ./yarn { Yarn }

with test_tabs

// The yarn that shows along the middle of one of the starter's threads.
fn beads_along(tab: BrowserTab, thread: ThreadId) -> List<Yarn> {
  line = Bench.starter().threads[thread].curve
  List
    .filled_by(12, k => line.spot(0.3 + F32(k) / 30).at + vec2(0, 5))
    .filter_map(at => yarn_at(tab, at))
}

test "the old sweater is drawn on the table" {
  set_time_limit(10m)
  tab = open_table()
  look(tab)
  expect yarn_at(tab, vec2(285, 500)) == :indigo
  expect yarn_at(tab, vec2(128, 470)) is none
}

test "the new pattern is charted on paper, with a scarf of the leftovers" {
  set_time_limit(10m)
  tab = open_table()
  look(tab)
  (fur, moonlight) = (color_at(tab, brow), color_at(tab, high_moon))
  expect fur.r > fur.g + 50 and moonlight.g > moonlight.b + 40

  scarf = List.filled_by(20, k => color_at(tab, vec2(1320 + F32(k) * 4, 556)))
  expect scarf.any(seen => seen.g > seen.r + 20) and scarf.any(seen => seen.r > seen.b + 60)
}

test "beads run to the spools and the needles, and one sweater shrinks as the other grows" {
  set_time_limit(10m)
  tab = open_table()
  look(tab)
  expect yarn_at(tab, collar) == :moss and not new_hem(tab).has(:moss)
  expect wound_yarn(tab).is_empty() and beads_along(tab, 2).is_empty()

  tab.click("Unravel")
  tab.click("10×")
  wait(3s)
  look(tab)
  expect yarn_at(tab, collar) is none and new_hem(tab).has(:moss)
  expect wound_yarn(tab).has(:madder) and wound_yarn(tab).has(:gold)
  expect not beads_along(tab, 2).is_empty()
}

test "a glass magnifies what's under the pointer, and the wheel zooms in" {
  set_time_limit(10m)
  (glass, cuff) = (vec2(290, 735), vec2(50, 460))
  tab = open_table()
  point_at(tab, cuff)
  wait(2s)
  look(tab)
  expect yarns_across(tab, glass).has(:indigo) and not yarns_across(tab, glass).has(:moss)

  point_at(tab, collar)
  wait(2s)
  look(tab)
  expect yarns_across(tab, glass).has(:moss)

  // Zooming in on the middle of the window pushes the old sweater out of it.
  expect yarns_across(tab, vec2(150, 330)).size > 3
  for _ in 0..4 { tab.scroll_by(css("canvas"), 0.0, -600.0) }
  look(tab)
  expect yarns_across(tab, vec2(150, 330)).is_empty()
}

test "the needles lie ready, and the right-hand glass shows the fox's eye" {
  set_time_limit(10m)
  tab = open_table()
  look(tab)
  for knob in [vec2(1303, 503), vec2(1806, 503)] {
    expect List
      .filled_by(5, k => color_at(tab, knob + vec2(0, F32(k) * 3 - 6)))
      .any(seen => seen.r > seen.g + 60)
  }

  (eye, fur) = (color_at(tab, vec2(1567, 800)), color_at(tab, vec2(1552, 700)))
  expect eye.b > eye.r + 25 and fur.r > fur.b + 50
}
