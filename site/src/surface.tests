// What the keys and the other pointers do while one pointer is down on the table.
import test_tabs { BrowserTab, TestColor, css, wait }
import ./helpers { color_at, is_lit_near, look, open_large_table, point_at, stitch }

with test_tabs

const second_ring = vec2(835, 530)
const junction = vec2(900, 860)

fn madder(tab: BrowserTab) -> Text {
  wait(100ms)
  tab.texts(css(".skein"))[2]
}

// What's drawn down the old sweater, which only changes here if the table moves or is zoomed.
fn old_sweater(tab: BrowserTab) -> List<TestColor> {
  look(tab)
  List.filled_by(8, k => color_at(tab, vec2(200, 150 + F32(k) * 40)))
}

test "keys that are tapped during the mouse's stroke do nothing, and work again after it" {
  set_time_limit(10m)
  tab = open_large_table()
  before = old_sweater(tab)
  point_at(tab, stitch(100, 215))
  tab.pointer_down()
  point_at(tab, stitch(110, 215))
  for key in ["space", "+", "-", "up"] { tab.press(key) }
  tab.pointer_up()
  expect madder(tab) == "1,275 spare" and old_sweater(tab) == before
  tab.press("+")
  expect old_sweater(tab) != before
}

test "a thread ends where the mouse lets go, though an arrow was tapped" {
  set_time_limit(10m)
  tab = open_large_table()
  point_at(tab, second_ring)
  tab.pointer_down()
  point_at(tab, junction)
  tab.press("up")
  tab.pointer_up()
  look(tab)
  expect [-15, 15].all(across => is_lit_near(tab, junction + vec2(F32(across), 0)))
}
