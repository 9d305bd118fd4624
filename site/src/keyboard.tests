// What can be done on the table with no mouse.
import shading { Vec2, vec2 }
import test_tabs { BrowserTab, css, wait }
import ./helpers { open_hands_free }

with test_tabs

fn press_times(tab: BrowserTab, key: Str, count: Int) {
  for _ in 0..count { tab.press(key) }
}

test "the chart can be painted with only a keyboard" {
  set_time_limit(10m)
  tab = open_hands_free()
  tab.press("tab")
  expect tab.is_focused(css("canvas"))

  // From the middle of the window to the fox's forehead, in moss.
  press_times(tab, "right", 34)
  press_times(tab, "up", 15)
  tab.press("5")
  tab.press("space")
  wait(100ms)
  expect tab.texts(css(".skein"))[4] != "1,373 spare"
}
