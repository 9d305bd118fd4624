// What fingers do on the table.
import shading { Vec2, vec2 }
import test_tabs { BrowserTab, css, wait }
import ./helpers { finger_down, finger_move, open_hands_free }

with test_tabs

const forehead = vec2(1552, 215)

// The first finger lands a little before the second, and trembles.
fn pinch(tab: BrowserTab, at: Vec2) {
  finger_down(tab, at)
  wait(100ms)
  finger_move(tab, at + vec2(2, 0))
  finger_down(tab, at + vec2(0, 80), finger: 2)
  finger_move(tab, at - vec2(0, 60))
  tab.finger_up(finger: 2)
  tab.finger_up()
  wait(100ms)
}

test "a pinch on the chart doesn't paint it" {
  set_time_limit(10m)
  tab = open_hands_free(has_touch: true)
  tab.click("Paint in moss")
  pinch(tab, forehead)
  expect tab.texts(css(".skein"))[4] == "1,373 spare"
}
