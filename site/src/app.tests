import shading { vec2 }
import test_tabs { open_tab }
import ./helpers { color_at, look, open_table, yarn_at }

with test_tabs

test "the old sweater is drawn on the table" {
  set_time_limit(2m)
  tab = open_table()
  look(tab)
  expect yarn_at(tab, vec2(285, 500)) == :indigo
  expect yarn_at(tab, vec2(285, 40)) is none
}

test "the new pattern is charted on paper, with a scarf of the leftovers" {
  set_time_limit(2m)
  tab = open_table()
  look(tab)
  (forehead, moon) = (color_at(tab, vec2(1552, 215)), color_at(tab, vec2(1552, 135)))
  expect forehead.r > forehead.g + 50 and moon.g > moon.b + 40

  scarf = List.filled_by(20, k => color_at(tab, vec2(1320 + F32(k) * 4, 556)))
  expect scarf.any(seen => seen.g > seen.r + 20) and scarf.any(seen => seen.r > seen.b + 60)
}

test "a browser with no GPU is told that it needs one" {
  expect open_tab("/").is_visible("This page needs WebGPU.")
}
