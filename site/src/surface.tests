// What the keys and the other pointers do while one pointer is down on the table.
import test_tabs { BrowserTab, TestColor, css, wait }
import ./testing/places { bare_table, night, second_ring, stitch }
import ./testing/tabs {
  Pointer, color_at, drag, drag_with, finger_down, is_lit_near, look, open_large_table, open_table,
  point_at, yarn_count, yarn_counts,
}

with test_tabs

// What's drawn down the old sweater, which only changes here if the table moves or is zoomed.
fn old_sweater(tab: BrowserTab) -> List<TestColor> {
  look(tab)
  List.filled_by(8, k => color_at(tab, vec2(200, 150 + F32(k) * 40)))
}

test "keys that are tapped during the mouse's stroke do nothing, and work again after it" {
  set_time_limit(10m)
  tab = open_large_table()
  before = old_sweater(tab)
  point_at(tab, stitch(100, 215))
  tab.pointer_down()
  point_at(tab, stitch(110, 215))
  for key in ["space", "+", "-", "up"] { tab.press(key) }
  tab.pointer_up()
  wait(100ms)
  expect yarn_count(tab, :madder) == "1,275 spare" and old_sweater(tab) == before
  tab.press("+")
  expect old_sweater(tab) != before
}

test "a thread ends where the mouse lets go, though an arrow was tapped" {
  set_time_limit(10m)
  tab = open_large_table()
  point_at(tab, second_ring)
  tab.pointer_down()
  point_at(tab, bare_table)
  tab.press("up")
  tab.pointer_up()
  look(tab)
  expect [-15, 15].all(across => is_lit_near(tab, bare_table + vec2(F32(across), 0)))
}

test "the right button paints nothing, and a finger's tap ends the mouse's stroke" {
  set_time_limit(10m)
  tab = open_large_table(has_touch: true)
  point_at(tab, stitch(100, 215))
  tab.right_click(css("canvas"))
  wait(100ms)
  expect yarn_count(tab, :madder) == "1,482 spare" and tab.is_disabled("Undo")

  Pointer.mouse.press(tab, stitch(100, 215))
  point_at(tab, stitch(110, 215))
  drag(tab, [bare_table], by: :finger)
  point_at(tab, stitch(140, 222))
  Pointer.mouse.lift(tab)
  wait(100ms)
  expect yarn_count(tab, :madder) == "1,275 spare"
  tab.click("Undo")
  wait(100ms)
  expect yarn_count(tab, :madder) == "1,482 spare" and tab.is_disabled("Undo")
}

// ## Each pointer, and all that could get in its way

const table_keys: List<Text> = ["left", "right", "up", "down", "shift+up", "space", "+", "=", "-"]

// Does all that can be done with the others, short of pressing on the table.
fn disturb(tab: BrowserTab, pointer: Pointer) {
  if pointer != :keys {
    // The focus may be anywhere, and Tab brings it back to the table.
    for control in ["New design", "Mirror", "Hands-free"] {
      tab.focus(control)
      for key in table_keys { tab.press(key) }
    }

    tab.press("shift+tab")
    expect tab.is_focused(css("canvas"))
    for key in table_keys { tab.press(key) }
    expect tab.count(css(".crosshair")) == 0
  }

  if pointer != :mouse {
    point_at(tab, night)
    tab.scroll_by(css("canvas"), 0.0, -600.0)
    tab.hover("Snip")
  }
}

test "a stroke or a thread follows only the pointer that began it" {
  set_time_limit(10m)
  pointer = each(Pointer.all)
  tab = open_table(has_touch: true)
  before = old_sweater(tab)
  stroke = [stitch(80, 205), stitch(110, 215), stitch(140, 222)]
  if pointer == :keys { tab.press_in(css("canvas"), "left") }
  drag(tab, stroke, by: pointer)
  painted = yarn_counts(tab)
  expect yarn_count(tab, :madder) != "1,482 spare"
  tab.press("ctrl+z")
  wait(100ms)
  expect yarn_count(tab, :madder) == "1,482 spare"

  drag_with(tab, stroke, pointer, () => disturb(tab, pointer))
  expect yarn_counts(tab) == painted
  expect not tab.is_checked("Mirror") and not tab.is_checked("Hands-free")

  (middle, end) = (vec2(835, 640), vec2(835, 760))
  drag_with(tab, [second_ring, middle, end], pointer, () => disturb(tab, pointer))
  expect old_sweater(tab) == before
  expect [middle, middle.mix(end, 0.5), end + vec2(15, 0)].all(at => is_lit_near(tab, at))
}

test "the keys do nothing while the table is dragged or pinched, or a finger rests on it" {
  set_time_limit(10m)
  tab = open_table(has_touch: true)
  tab.focus(css("canvas"))
  before = old_sweater(tab)
  for (pointer, has_second_finger) in [
    (Pointer.mouse, false),
    (Pointer.finger, false),
    (Pointer.finger, true),
  ] {
    pointer.press(tab, bare_table)
    if has_second_finger { finger_down(tab, bare_table - vec2(0, 80), finger: 2) }
    for key in ["up", "space", "+"] { tab.press(key) }
    expect tab.count(css(".crosshair")) == 0 and old_sweater(tab) == before
    if has_second_finger { tab.finger_up(finger: 2) }
    pointer.lift(tab)
    tab.press("up")
    expect tab.count(css(".crosshair")) == 1
  }
}

test "the keys work again after a touch is interrupted, or a menu keeps the mouse's lift" {
  set_time_limit(10m)
  tab = open_table()
  tab.focus(css("canvas"))
  if each(true, false) {
    Pointer.finger.press(tab, bare_table)
    tab.cancel_touch()
  } else {
    Pointer.mouse.press(tab, bare_table)
    tab.fire_event(css("canvas"), "contextmenu")
  }

  tab.press("up")
  expect tab.count(css(".crosshair")) == 1
}
