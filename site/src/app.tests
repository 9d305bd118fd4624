import shading { Vec2, vec2 }
import test_tabs { BrowserTab, becomes_true, css, open_tab, wait }
import ./bench { Bench, ThreadId }
import ./testing/places { bare_table, brow, first_ring, second_ring, upper_left_spool }
import ./testing/tabs {
  color_at, counts_shown, drag, is_lit_near, look, open_hands_free, open_table, point_at, status,
  unravel_to_first_stall, yarn_at, yarn_count, yarn_counts, yarn_of, yarns_across,
}
import ./yarn { Yarn }

with test_tabs

const collar = vec2(285, 84)

// The yarn that shows down the new sweater's hem.
fn new_hem(tab: BrowserTab) -> List<Yarn> {
  List
    .filled_by(24, k => vec2(1550 + F32(k % 3) * 2, 454 + F32(k / 3) * 2))
    .filter_map(at => yarn_at(tab, at))
}

// The yarn that shows just outside the hubs of the starter's spools.
fn wound_yarn(tab: BrowserTab) -> List<Yarn> {
  network = Bench.starter()
  network.spool_ids().filter_map(id => yarn_at(tab, network.nodes[id].at + vec2(-16, -4)))
}

// The yarn that shows along the middle of one of the starter's threads.
fn beads_along(tab: BrowserTab, thread: ThreadId) -> List<Yarn> {
  line = Bench.starter().threads[thread].curve
  List
    .filled_by(12, k => line.spot(0.3 + F32(k) / 30).at + vec2(0, 5))
    .filter_map(at => yarn_at(tab, at))
}

fn is_pink_near(tab: BrowserTab, at: Vec2) -> Bool {
  List
    .filled_by(10, k => color_at(tab, at + vec2(F32(k) * 2, 0)))
    .any(seen => seen.r > 200 and seen.g < 130 and seen.b > 130)
}

fn is_ringed_in_red(tab: BrowserTab, spool: Vec2) -> Bool {
  List
    .filled_by(5, k => color_at(tab, spool - vec2(0, 56 + F32(k))))
    .any(seen => seen.r > seen.g + 60)
}

test "the old sweater is drawn on the table" {
  set_time_limit(10m)
  tab = open_table()
  look(tab)
  expect yarn_at(tab, vec2(285, 500)) == :indigo
  expect yarn_at(tab, vec2(128, 470)) is none
}

test "the new pattern is charted on paper, with a scarf of the leftovers" {
  set_time_limit(10m)
  tab = open_table()
  look(tab)
  (fur, moonlight) = (color_at(tab, brow), color_at(tab, vec2(1552, 135)))
  expect fur.r > fur.g + 50 and moonlight.g > moonlight.b + 40

  scarf = List.filled_by(20, k => color_at(tab, vec2(1320 + F32(k) * 4, 556)))
  expect scarf.any(seen => seen.g > seen.r + 20) and scarf.any(seen => seen.r > seen.b + 60)
}

test "beads run to the spools and the needles, and one sweater shrinks as the other grows" {
  set_time_limit(10m)
  tab = open_table()
  look(tab)
  expect yarn_at(tab, collar) == :moss and not new_hem(tab).has(:moss)
  expect wound_yarn(tab).is_empty() and beads_along(tab, 2).is_empty()

  tab.click("Unravel")
  tab.click("10×")
  wait(3s)
  look(tab)
  expect yarn_at(tab, collar) is none and new_hem(tab).has(:moss)
  expect wound_yarn(tab).has(:madder) and wound_yarn(tab).has(:gold)
  expect not beads_along(tab, 2).is_empty()
}

test "a shortage is shown before unraveling, which waits until it's mended" {
  set_time_limit(10m)
  tab = open_table()
  expect yarn_counts(tab)
    == [2131, 1427, 1482, 1784, 1373, 1803].map(spare => "{spare.with_commas()} spare")
  tab.type("Old sweater", "argyle")
  look(tab)
  expect status(tab) == "This pattern is short of 13,338 indigo, so the pink stripes have no yarn."
  expect tab.texts(css(".skein.short")) == ["13,338 short"]
  expect tab.is_disabled("Unravel") and is_pink_near(tab, vec2(1400, 200))

  tab.click("Make do")
  look(tab)
  expect tab.is_enabled("Unravel") and not is_pink_near(tab, vec2(1400, 200))
}

test "the counts follow the stitches, and stand still during a pause" {
  set_time_limit(10m)
  tab = open_table()
  expect tab.texts(css("dd")) == ["50,000", "0", "0", "0"]
  tab.click("Unravel")
  wait(10s)
  tab.click("Pause")
  wait(100ms)
  counts = counts_shown(tab)
  expect counts.sum() == 50_000 and counts.all(count => count > 0) and 47_500 < counts[0] < 47_700

  wait(2s)
  expect counts_shown(tab) == counts and status(tab) == "Paused."
  tab.click("Start over")
  wait(100ms)
  expect counts_shown(tab) == [50_000, 0, 0, 0]
}

test "a job that follows a paused one runs when it's unraveled" {
  set_time_limit(10m)
  tab = open_table()
  tab.click("Unravel")
  wait(100ms)
  tab.click("Pause")
  wait(100ms)
  if each(true, false) {
    tab.click("Start over")
  } else {
    tab.type("Old sweater", "icelandic")
    tab.type("New design", "sunrise")
  }

  wait(100ms)
  tab.click("Unravel")
  tab.set_frame_rate(4)
  wait(15s)
  expect tab.is_visible("Pause") and counts_shown(tab)[3] > 0
}

test "the pointer paints the chart, and the stroke can be undone" {
  set_time_limit(10m)
  tab = open_table()
  tab.click("Paint in moss")
  drag(tab, [vec2(1500, 215), vec2(1600, 215)])
  look(tab)
  painted = color_at(tab, brow)
  expect painted.g > painted.r + 20 and yarn_count(tab, :moss) != "1,373 spare"

  tab.click("Undo")
  wait(100ms)
  expect yarn_count(tab, :moss) == "1,373 spare" and tab.is_disabled("Undo")
}

test "a thread, a junction and a spool can be added, and snipped away" {
  set_time_limit(10m)
  (middle, junction, spool) = (vec2(868, 695), bare_table, vec2(540, 850))
  tab = open_table()
  drag(tab, [second_ring, middle, junction])
  tab.click("Spool")
  drag(tab, [spool])
  drag(tab, [vec2(300, 300)])
  expect tab.is_visible("There's no room for that here.")
  look(tab)
  added = [middle, junction + vec2(15, 0), spool + vec2(0, 48)]
  expect added.all(at => is_lit_near(tab, at))

  tab.click("Snip")
  drag(tab, [junction])
  drag(tab, [spool])
  look(tab)
  expect added.all(at => not is_lit_near(tab, at))
}

test "the controls fit a laptop, a tablet and a phone" {
  set_time_limit(10m)
  tab = open_table()
  for (width, height) in [(1280, 720), (1024, 768), (768, 1024), (390, 800)] {
    tab.resize(width, height)
    for box in tab.bounding_boxes(css("header button, footer button, select")) {
      expect 0.0 <= box.x and box.x + box.width <= F64(width) and box.y + box.height <= F64(height)
    }
  }
}

test "a stall shows where it is and what would mend it" {
  set_time_limit(10m)
  tab = open_table()
  unravel_to_first_stall(tab)
  expect status(tab)
    == "Stalled: the needles want cream, but the moss ahead of it has nowhere to go."
  look(tab)
  expect List
    .filled_by(5, k => color_at(tab, first_ring - vec2(0, 22 + F32(k))))
    .any(seen => seen.r > seen.g + 60)

  // The button is in the middle of a dashed green ring, which is 28 pixels in radius here.
  button = tab.bounding_box("Add a spool")
  ring = List.filled_by(8, k => {
    angle = 1.2 + F64(k) * 0.1
    tab.color_at(
      css("canvas"),
      button.x + button.width / 2.0 + angle.cos() * 28.3,
      button.y + button.height / 2.0 + angle.sin() * 28.3,
    )
  })

  expect ring.any(seen => seen.g > 170 and seen.g > seen.r + 30)

  knitted = counts_shown(tab)[3]
  tab.click("Add a spool")
  wait(2s)
  expect counts_shown(tab)[3] > knitted and not tab.is_visible("Add a spool")
}

test "a long wait is told of, and then shows where it is and what would mend it" {
  set_time_limit(10m)
  (spool, network) = (upper_left_spool, Bench.starter())
  tab = open_table()
  tab.type("Old sweater", "argyle")
  tab.type("New design", "sheep")
  tab.click("Snip")
  for thread in [0, 4] { drag(tab, [network.threads[thread].curve.spot(0.5).at]) }
  tab.click("10×")
  tab.click("Unravel")
  wait(5s)
  look(tab)
  expect status(tab) == "Waiting: the needles want madder." and tab.is_visible("Pause")
  expect tab.count(css(".mend")) == 0 and not is_ringed_in_red(tab, spool)

  wait(1500ms)
  look(tab)
  expect status(tab) == "Waiting: the needles want madder." and is_ringed_in_red(tab, spool)
  shortcut = network.arc(4, bench.exit)
  expect List
    .filled_by(20, k => color_at(tab, shortcut.spot(0.3 + F32(k) / 200).at))
    .any(seen => seen.g > 170 and seen.g > seen.r + 30)

  tab.click("Draw a shortcut")
  wait(1s)
  expect counts_shown(tab)[3] > 0 and tab.count(css(".mend")) == 0
}

test "left alone, it knits the fox and its scarf, and fetches the next sweater" {
  set_time_limit(10m)
  tab = open_hands_free()
  expect tab.is_visible("Starting in 3")
  tab.set_frame_rate(4)
  tab.click("10×")
  expect becomes_true(
    3m,
    () => status(tab) == "Glowing stitches are wanted soon, and the rest wait on spools.",
  )
  expect 38_600 <= counts_shown(tab)[3] < 40_000
  expect becomes_true(3m, () => tab.is_visible("Next sweater"))
  tab.set_frame_rate(20)
  wait(1s)
  look(tab)
  expect counts_shown(tab) == [0, 0, 0, 50_000]
  expect status(tab) == "Finished: a sweater and a scarf, with not one stitch left over."
  expect yarn_at(tab, vec2(285, 500)) is none and wound_yarn(tab).is_empty()

  // The knitting is far brighter than its chart.
  (fur, moonlight) = (color_at(tab, brow), color_at(tab, vec2(1552, 135)))
  expect yarn_of(fur) == :madder
    and fur.r > 160
    and yarn_of(moonlight) == :gold
    and moonlight.r > 190
  expect List
    .filled_by(12, k => color_at(tab, vec2(1320 + F32(k) * 7, 556)))
    .any(seen => seen.r > 190)

  wait(15s)
  expect tab.value("Old sweater") == "icelandic" and tab.value("New design") == "sunrise"
}

test "hands-free finishes the sheep with a thread that leads back, and leaves the thread there" {
  set_time_limit(10m)
  middle = vec2(760, 400)
  tab = open_table()
  tab.type("Old sweater", "argyle")
  tab.type("New design", "sheep")
  drag(tab, [second_ring, vec2(800, 400), middle, vec2(720, 400), first_ring])
  tab.click("Hands-free")
  tab.set_frame_rate(4)
  tab.click("10×")
  expect becomes_true(3m, () => tab.is_visible("Next sweater"))
  tab.set_frame_rate(20)
  wait(1s)
  look(tab)
  expect counts_shown(tab) == [0, 0, 0, 50_000]
  expect status(tab) == "Finished: a sweater and a scarf, with not one stitch left over."
  expect [-2, 0, 2].any(down => is_lit_near(tab, middle + vec2(0, F32(down))))
}

test "a glass magnifies what's under the pointer, and the wheel zooms in" {
  set_time_limit(10m)
  (glass, cuff) = (vec2(290, 735), vec2(50, 460))
  tab = open_table()
  point_at(tab, cuff)
  wait(2s)
  look(tab)
  expect yarns_across(tab, glass).has(:indigo) and not yarns_across(tab, glass).has(:moss)

  point_at(tab, collar)
  wait(2s)
  look(tab)
  expect yarns_across(tab, glass).has(:moss)

  // Zooming in on the middle of the window pushes the old sweater out of it.
  expect yarns_across(tab, vec2(150, 330)).size > 3
  for _ in 0..4 { tab.scroll_by(css("canvas"), 0.0, -600.0) }
  look(tab)
  expect yarns_across(tab, vec2(150, 330)).is_empty()
}

test "keys choose a tool and a color, and the help lists them" {
  set_time_limit(10m)
  tab = open_table()
  tab.press("x")
  tab.press("5")
  wait(100ms)
  expect tab.texts(css("footer [aria-pressed=true]")).filter(label => label != "")
    == ["Snip", "1,373 spare"]
  tab.click("Help")
  expect tab.has_text(css("dialog"), "Mend a stall")
}

test "no knitting is lost with the GPU" {
  set_time_limit(10m)
  tab = open_table()
  tab.click("10×")
  tab.click("Unravel")
  wait(3s)
  tab.click("Pause")
  wait(100ms)
  counts = counts_shown(tab)
  tab.lose_gpu()
  wait(10s)
  look(tab)
  expect counts_shown(tab) == counts and new_hem(tab).has(:moss) and yarn_at(tab, collar) is none
}

test "the needles lie ready, and the right-hand glass shows the fox's eye" {
  set_time_limit(10m)
  tab = open_table()
  look(tab)
  for knob in [vec2(1303, 503), vec2(1806, 503)] {
    expect List
      .filled_by(5, k => color_at(tab, knob + vec2(0, F32(k) * 3 - 6)))
      .any(seen => seen.r > seen.g + 60)
  }

  (eye, fur) = (color_at(tab, vec2(1567, 800)), color_at(tab, vec2(1552, 700)))
  expect eye.b > eye.r + 25 and fur.r > fur.b + 50
}

test "a pinch zooms in" {
  set_time_limit(10m)
  tab = open_hands_free(has_touch: true)
  tab.finger_down(css("canvas"), 520.0, 90.0, finger: 1)
  tab.finger_down(css("canvas"), 580.0, 90.0, finger: 2)
  tab.finger_move(css("canvas"), 460.0, 90.0, finger: 1)
  tab.finger_move(css("canvas"), 640.0, 90.0, finger: 2)
  look(tab)
  expect yarns_across(tab, vec2(150, 330)).is_empty()
}

test "the browser asks before a reload loses a painting or a table, and not if there's neither" {
  set_time_limit(10m)
  tab = open_table()
  tab.click("Unravel")
  wait(1s)
  tab.reload()
  wait(200ms)
  expect tab.browser_messages() == []

  // The painting is still there to undo to.
  tab.click("Paint in moss")
  drag(tab, [brow])
  tab.type("New design", "sunrise")
  wait(100ms)
  tab.reload()
  wait(200ms)
  expect tab.browser_messages() == ["Leave site?"]

  drag(tab, [second_ring, bare_table])
  tab.reload()
  expect tab.browser_messages() == ["Leave site?", "Leave site?"]
}

test "the browser asks before a reload loses what Make do did" {
  set_time_limit(10m)
  tab = open_table()
  tab.type("Old sweater", "icelandic")
  wait(100ms)
  makes_do = each(false, true)
  if makes_do { tab.click("Make do") }
  wait(100ms)
  tab.reload()
  expect tab.browser_messages() == if makes_do { ["Leave site?"] } else { [] }
}

test "a browser with no GPU is told that it needs one" {
  expect open_tab("/").is_visible("This page needs WebGPU.")
}
