import shading { vec2 }
import test_tabs { open_tab }
import ./helpers { look, open_table, yarn_at }

with test_tabs

test "the old sweater is drawn on the table" {
  set_time_limit(2m)
  tab = open_table()
  look(tab)
  expect yarn_at(tab, vec2(285, 500)) == :indigo
  expect yarn_at(tab, vec2(285, 40)) is none
}

test "a browser with no GPU is told that it needs one" {
  expect open_tab("/").is_visible("This page needs WebGPU.")
}
