// What fingers do on the table.
import shading { Vec2, vec2 }
import test_tabs { BrowserTab, css, wait }
import ./testing/places { brow, forehead, left_sleeve, lower_left_spool, moon, stitch }
import ./testing/tabs { drag, finger_down, finger_move, open_hands_free }

with test_tabs

// The first finger lands a little before the second, and trembles.
fn pinch(tab: BrowserTab, at: Vec2) {
  finger_down(tab, at)
  wait(100ms)
  finger_move(tab, at + vec2(2, 0))
  finger_down(tab, at + vec2(0, 80), finger: 2)
  finger_move(tab, at - vec2(0, 60))
  tab.finger_up(finger: 2)
  tab.finger_up()
  wait(100ms)
}

test "a pinch on the chart doesn't paint it" {
  set_time_limit(10m)
  tab = open_hands_free(has_touch: true)
  tab.click("Paint in moss")
  pinch(tab, brow)
  expect tab.texts(css(".skein"))[4] == "1,373 spare"
}

type Touch = pinch | interrupted | tap | drag

// Any change turns Hands-free off, so that shows whether there was one.
test "a tap or a drag uses the tool, and a pinch or an interrupted touch changes nothing" {
  set_time_limit(10m)
  (tool, at) = each(("Paint in moss", brow), ("Spool", vec2(900, 700)), ("Snip", lower_left_spool))
  touch = each(Touch.all)
  tab = open_hands_free(has_touch: true)
  tab.click(tool)
  if touch == :pinch {
    pinch(tab, at)
  } else {
    finger_down(tab, at)
    if touch == :drag { finger_move(tab, at + vec2(80, 0)) }
    if touch == :interrupted { tab.cancel_touch() } else { tab.finger_up() }
    wait(100ms)
  }

  expect tab.is_checked("Hands-free") == (touch is :pinch | :interrupted)
}

test "a finger's stroke begins where it landed, as a mouse's does" {
  set_time_limit(10m)
  (from, to) = (brow - vec2(50, 0), brow + vec2(50, 0))
  tab = open_hands_free(has_touch: true)
  tab.click("Paint in moss")
  drag(tab, [from, to])
  by_mouse = tab.texts(css(".skein"))
  tab.click("Undo")
  finger_down(tab, from)
  finger_move(tab, to)
  tab.finger_up()
  wait(100ms)
  expect tab.texts(css(".skein")) == by_mouse and by_mouse[4] != "1,373 spare"
}

test "a finger turns Mirror on during the knitting, and then paints both sleeves" {
  set_time_limit(10m)
  tab = open_hands_free(has_touch: true)
  tab.tap("Unravel")
  tab.tap("Mirror")
  wait(1s)
  expect tab.is_checked("Mirror") and tab.is_checked("Hands-free")
  finger_down(tab, left_sleeve)
  tab.finger_up()
  wait(100ms)
  expect tab.texts(css(".skein"))[2] == "1,288 spare"
}

test "a tap or a drag fills or swaps where it landed, and a pinch or an interrupted touch doesn't" {
  set_time_limit(10m)
  (tool, at, yarn, gold) =
    each(("Fill", moon, "sky", "3,386 spare"), ("Swap", forehead, "gold", "3,128 spare"))
  tab = open_hands_free(has_touch: true)
  tab.click("Hands-free")
  tab.click(tool)
  tab.click("Paint in {yarn}")
  for touch in [Touch.tap, :drag, :interrupted, :pinch] {
    if touch == :pinch {
      pinch(tab, at)
    } else {
      finger_down(tab, at)
      if touch == :drag { finger_move(tab, stitch(100, 30)) }
      if touch == :interrupted { tab.cancel_touch() } else { tab.finger_up() }
      wait(100ms)
    }

    if touch is :tap | :drag {
      expect tab.texts(css(".skein"))[3] == gold
      tab.click("Undo")
      wait(100ms)
    }

    expect tab.texts(css(".skein"))[3] == "1,784 spare" and tab.is_disabled("Undo")
  }
}
