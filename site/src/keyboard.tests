// What can be done on the table with no mouse.
import shading { Vec2, vec2 }
import test_tabs { BrowserTab, css, role, wait }
import ./testing/places {
  bare_table, brow, forehead, high_moon, lower_left_spool, moon, night, second_ring, stitch,
}
import ./testing/tabs {
  color_at, drag, is_lit_near, look, open_hands_free, open_table, point_at, press_times, steer,
  yarn_at, yarn_count, yarns_across,
}

with test_tabs

test "the chart can be painted with only a keyboard" {
  set_time_limit(10m)
  tab = open_hands_free()
  tab.press("tab")
  expect tab.is_focused(css("canvas"))

  // From the middle of the window to the fox's forehead, in moss.
  press_times(tab, "right", 34)
  press_times(tab, "up", 15)
  tab.press("5")
  tab.press("space")
  wait(100ms)
  expect yarn_count(tab, :moss) != "1,373 spare"
}

test "the keys do with each tool what the mouse does" {
  set_time_limit(10m)
  (middle, junction, spool) = (vec2(835, 640), vec2(835, 760), vec2(950, 860))
  by_keys = each(false, true)
  tab = open_table()
  tab.focus(css("canvas"))
  tab.press("left")
  strokes: List<(Text, List<Vec2>)> = [
    ("5", [vec2(1500, 215), vec2(1600, 215)]),
    ("t", [second_ring, middle, junction]),
    ("s", [spool]),
    ("x", [lower_left_spool]),
  ]
  for (key, places) in strokes {
    tab.press(key)
    drag(tab, places, by: if by_keys { :keys } else { :mouse })
  }

  // The pointer is put on a cuff, so the left-hand glass turns to that.
  if by_keys { steer(tab, vec2(50, 460)) } else { point_at(tab, vec2(50, 460)) }
  wait(2s)
  look(tab)
  painted = color_at(tab, brow)
  expect painted.g > painted.r + 20
  expect [middle, junction + vec2(15, 0), spool + vec2(0, 48)].all(at => is_lit_near(tab, at))
  expect not is_lit_near(tab, vec2(700, 778))
  glass = yarns_across(tab, vec2(290, 735))
  expect glass.has(:indigo) and not glass.has(:moss)

  // The whole stroke was one step.
  tab.press("ctrl+z")
  wait(100ms)
  expect yarn_count(tab, :moss) == "1,373 spare" and tab.is_disabled("Undo")
}

fn tab_to(tab: BrowserTab, label: Str) {
  while not tab.is_focused(label) { tab.press("tab") }
}

fn tab_back_to_table(tab: BrowserTab) {
  while not tab.is_focused(css("canvas")) { tab.press("shift+tab") }
}

test "Fill and Swap can be chosen and used with only a keyboard" {
  set_time_limit(10m)
  tab = open_table()
  presses = [("Swap", "4", forehead, "138 spare"), ("Fill", "6", moon, "1,740 spare")]
  for (tool, yarn, at, madder) in presses {
    tab_to(tab, tool)
    tab.press("enter")
    tab.press(yarn)
    tab_back_to_table(tab)
    drag(tab, [at, night], by: :keys)
    expect yarn_count(tab, :madder) == madder
  }
}

test "Mirror can be turned on and used with only a keyboard, and the shortcuts work from it" {
  set_time_limit(10m)
  tab = open_table()
  tab.type("New design", "stripes")
  tab_to(tab, "Fill")
  tab.press("enter")
  tab_to(tab, "Mirror")
  tab.press("space")
  tab.press("4")
  tab_back_to_table(tab)
  drag(tab, [stitch(170, 20)], by: :keys)
  expect tab.is_checked("Mirror") and yarn_count(tab, :gold) == "2,222 spare"

  tab_to(tab, "Mirror")
  tab.press("ctrl+z")
  tab.press("space")
  wait(100ms)
  expect not tab.is_checked("Mirror") and tab.texts(css(".skein.short")) == ["167 short"]
}

test "the keys can match the yarn, and still work once that button is disabled" {
  set_time_limit(10m)
  tab = open_hands_free()
  tab.type("Old sweater", "icelandic")
  wait(100ms)
  tab.focus(css("canvas"))
  tab_to(tab, "Match my yarn")
  tab.press("enter")
  wait(100ms)
  expect tab.texts(css(".skein.short")) == ["526 short"]
  tab.press("ctrl+z")
  wait(100ms)
  expect tab.texts(css(".skein.short")) == ["10,425 short"]
}

test "the keys zoom in, and the table slides when the crosshair meets the window's edge" {
  set_time_limit(10m)
  tab = open_table()
  tab.focus(css("canvas"))
  tab.press("left")
  sweater = List.filled_by(8, k => vec2(250 + F32(k) * 7, 330))
  press_times(tab, "+", 3)
  look(tab)
  expect sweater.all(at => yarn_at(tab, at) is none)

  press_times(tab, "left", 110)
  look(tab)
  expect sweater.count(at => yarn_at(tab, at) is not none) > 3
}

test "after a click, Space doesn't press where a crosshair that isn't shown would be" {
  set_time_limit(10m)
  tab = open_table()
  tab.focus(css("canvas"))
  tab.press("left")
  steer(tab, brow)
  drag(tab, [bare_table])
  expect tab.count(css(".crosshair")) == 0
  tab.press("5")
  tab.press("space")
  wait(100ms)
  expect tab.is_disabled("Undo") and tab.count(css(".crosshair")) == 1
}

test "every tip that the mouse can see is shown to the keyboard too" {
  set_time_limit(10m)
  tab = open_table()
  tab.type("Old sweater", "argyle")
  drag(tab, [high_moon])
  tab.focus(css("canvas"))
  var tips = Set<Text>()
  while not tab.is_focused("Paint in sky") {
    tab.press("tab")
    wait(1s)
    for tip in tab.texts(role(:tooltip)) { tips.add(tip) }
  }

  expect tips.has("Start, mend each stall and fetch the next sweater for me")
  expect tips.size == tab.count(css("[data-tip]:not([data-tip] *)"))
}
