// What's left when the browser takes its GPU away.
import test_tabs { BrowserTab, css, wait }
import ./helpers {
  color_at, counts_shown, drag, look, open_large_table, status, stitch, unravel_to_first_stall,
}

with test_tabs

const spot = stitch(120, 30)

fn has_spot(tab: BrowserTab) -> Bool {
  look(tab)
  seen = color_at(tab, spot)
  seen.r > seen.b + 40
}

fn lose_gpu_while_hidden(tab: BrowserTab) {
  tab.hide()
  tab.lose_gpu()
  wait(10s)
  tab.show()
  wait(500ms)
}

test "a job can be finished though the GPU is lost twice while the tab is hidden" {
  set_time_limit(10m)
  tab = open_large_table()
  drag(tab, [spot])
  lose_gpu_while_hidden(tab)
  expect has_spot(tab) and tab.texts(css(".skein"))[2] == "1,385 spare"

  unravel_to_first_stall(tab)
  tab.click("Pause")
  wait(100ms)
  counts = counts_shown(tab)
  lose_gpu_while_hidden(tab)
  expect counts_shown(tab) == counts and counts[3] == 3396
  tab.click("Undo")
  expect not has_spot(tab) and tab.texts(css(".skein"))[2] == "1,482 spare"

  tab.click("Go on")
  tab.set_frame_rate(4)
  for _ in 0..360 {
    if tab.is_visible("Next sweater") { break }
    if tab.count(css(".mend")) == 1 { tab.click(css(".mend")) }
    wait(500ms)
  }

  expect status(tab) == "Finished: a sweater and a scarf, with not one stitch left over."
}
