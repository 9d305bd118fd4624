import shading { vec2 }
import test_tabs { BrowserTab, open_tab, wait }
import ./bench { Bench, ThreadId }
import ./yarn { Yarn }
import ./helpers { color_at, look, open_table, yarn_at }

with test_tabs

const collar = vec2(285, 84)

// The yarn that shows down the new sweater's hem.
fn new_hem(tab: BrowserTab) -> List<Yarn> {
  List
    .filled_by(24, k => vec2(1550 + F32(k % 3) * 2, 454 + F32(k / 3) * 2))
    .filter_map(at => yarn_at(tab, at))
}

// The yarn that shows just outside the hubs of the starter's spools.
fn wound_yarn(tab: BrowserTab) -> List<Yarn> {
  network = Bench.starter()
  network.spool_ids().filter_map(id => yarn_at(tab, network.nodes[id].at + vec2(-16, -4)))
}

// The yarn that shows along the middle of one of the starter's threads.
fn beads_along(tab: BrowserTab, thread: ThreadId) -> List<Yarn> {
  line = Bench.starter().threads[thread].curve
  List
    .filled_by(12, k => line.spot(0.3 + F32(k) / 30).at + vec2(0, 5))
    .filter_map(at => yarn_at(tab, at))
}

test "the old sweater is drawn on the table" {
  set_time_limit(2m)
  tab = open_table()
  look(tab)
  expect yarn_at(tab, vec2(285, 500)) == :indigo
  expect yarn_at(tab, vec2(128, 470)) is none
}

test "the new pattern is charted on paper, with a scarf of the leftovers" {
  set_time_limit(2m)
  tab = open_table()
  look(tab)
  (forehead, moon) = (color_at(tab, vec2(1552, 215)), color_at(tab, vec2(1552, 135)))
  expect forehead.r > forehead.g + 50 and moon.g > moon.b + 40

  scarf = List.filled_by(20, k => color_at(tab, vec2(1320 + F32(k) * 4, 556)))
  expect scarf.any(seen => seen.g > seen.r + 20) and scarf.any(seen => seen.r > seen.b + 60)
}

test "beads run to the spools and the needles, and one sweater shrinks as the other grows" {
  set_time_limit(2m)
  tab = open_table()
  look(tab)
  expect yarn_at(tab, collar) == :moss and not new_hem(tab).has(:moss)
  expect wound_yarn(tab).is_empty() and beads_along(tab, 2).is_empty()

  wait(30s)
  look(tab)
  expect yarn_at(tab, collar) is none and new_hem(tab).has(:moss)
  expect wound_yarn(tab).has(:madder) and wound_yarn(tab).has(:gold)
  expect not beads_along(tab, 2).is_empty()
}

test "a browser with no GPU is told that it needs one" {
  expect open_tab("/").is_visible("This page needs WebGPU.")
}
