// What fingers do on the table.
import shading { Vec2, vec2 }
import test_tabs { BrowserTab, css, wait }
import ./testing/places {
  brow, forehead, left_sleeve, low_moon, lower_left_spool, moon, night, stitch,
}
import ./testing/tabs {
  drag, finger_down, finger_move, has_green_dot, look, open_hands_free, open_table, yarn_count,
  yarn_counts, yarns_across,
}

with test_tabs

// The first finger lands a little before the second, and trembles.
fn pinch(tab: BrowserTab, at: Vec2) {
  finger_down(tab, at)
  wait(100ms)
  finger_move(tab, at + vec2(2, 0))
  finger_down(tab, at + vec2(0, 80), finger: 2)
  finger_move(tab, at - vec2(0, 60))
  tab.finger_up(finger: 2)
  tab.finger_up()
  wait(100ms)
}

test "a pinch zooms in" {
  set_time_limit(10m)
  tab = open_hands_free(has_touch: true)
  tab.finger_down(css("canvas"), 520.0, 90.0, finger: 1)
  tab.finger_down(css("canvas"), 580.0, 90.0, finger: 2)
  tab.finger_move(css("canvas"), 460.0, 90.0, finger: 1)
  tab.finger_move(css("canvas"), 640.0, 90.0, finger: 2)
  look(tab)
  expect yarns_across(tab, vec2(150, 330)).is_empty()
}

test "a pinch on the chart doesn't paint it" {
  set_time_limit(10m)
  tab = open_hands_free(has_touch: true)
  tab.click("Paint in moss")
  pinch(tab, brow)
  expect yarn_count(tab, :moss) == "1,373 spare"
}

type Touch = pinch | interrupted | tap | drag

// Only a drag goes on to the second place.
fn Touch.make(self, tab: BrowserTab, at: Vec2, to: Vec2) {
  match self {
    :pinch => pinch(tab, at)
    :interrupted => {
      finger_down(tab, at)
      tab.cancel_touch()
      wait(100ms)
    }
    :tap => drag(tab, [at], by: :finger)
    :drag => drag(tab, [at, to], by: :finger)
  }
}

// Any change turns Hands-free off, so that shows whether there was one.
test "a tap or a drag uses the tool, and a pinch or an interrupted touch changes nothing" {
  set_time_limit(10m)
  (tool, at) = each(("Paint in moss", brow), ("Spool", vec2(900, 700)), ("Snip", lower_left_spool))
  touch = each(Touch.all)
  tab = open_hands_free(has_touch: true)
  tab.click(tool)
  touch.make(tab, at, at + vec2(80, 0))
  expect tab.is_checked("Hands-free") == (touch is :pinch | :interrupted)
}

test "a finger's stroke begins where it landed, as a mouse's does" {
  set_time_limit(10m)
  (from, to) = (brow - vec2(50, 0), brow + vec2(50, 0))
  tab = open_hands_free(has_touch: true)
  tab.click("Paint in moss")
  drag(tab, [from, to])
  by_mouse = yarn_counts(tab)
  tab.click("Undo")
  drag(tab, [from, to], by: :finger)
  expect yarn_counts(tab) == by_mouse and yarn_count(tab, :moss) != "1,373 spare"
}

test "a finger turns Mirror on during the knitting, and then paints both sleeves" {
  set_time_limit(10m)
  tab = open_hands_free(has_touch: true)
  tab.tap("Unravel")
  tab.tap("Mirror")
  wait(1s)
  expect tab.is_checked("Mirror") and tab.is_checked("Hands-free")
  drag(tab, [left_sleeve], by: :finger)
  expect yarn_count(tab, :madder) == "1,288 spare"
}

test "a tap or a drag fills or swaps where it landed, and a pinch or an interrupted touch doesn't" {
  set_time_limit(10m)
  (tool, at, yarn, gold) =
    each(("Fill", moon, "sky", "3,386 spare"), ("Swap", forehead, "gold", "3,128 spare"))
  tab = open_table(has_touch: true)
  tab.click(tool)
  tab.click("Paint in {yarn}")
  for touch in [Touch.tap, :drag, :interrupted, :pinch] {
    touch.make(tab, at, night)
    if touch is :tap | :drag {
      expect yarn_count(tab, :gold) == gold
      tab.click("Undo")
      wait(100ms)
    }

    expect yarn_count(tab, :gold) == "1,784 spare" and tab.is_disabled("Undo")
  }
}

test "a finger that trembles onto another patch keeps its mark on the one that it will fill" {
  set_time_limit(10m)
  tab = open_table(has_touch: true)
  tab.click("Paint in sky")
  tab.click("Fill")
  finger_down(tab, stitch(70, 123))
  finger_move(tab, stitch(73, 123))
  look(tab)
  expect [moon, low_moon, forehead].map(at => has_green_dot(tab, at)) == [true, false, false]
  expect tab.is_disabled("Undo")
  tab.finger_up()
  wait(100ms)
  expect yarn_count(tab, :gold) == "3,386 spare"
}
