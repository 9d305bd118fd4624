// What happens when the browser has no GPU, or takes it away.
import shading { vec2 }
import test_tabs { BrowserTab, css, open_tab, wait }
import ./testing/places { bare_table, collar, left_sleeve, second_ring }
import ./testing/tabs {
  color_at, counts_shown, drag, is_lit_near, look, new_hem, open_large_table, open_table, status,
  unravel_to_first_stall, yarn_at, yarn_count,
}

with test_tabs

test "a browser with no GPU is told that it needs one" {
  expect open_tab("/").is_visible("This page needs WebGPU.")
}

test "no knitting is lost with the GPU" {
  set_time_limit(10m)
  tab = open_table()
  tab.click("10×")
  tab.click("Unravel")
  wait(3s)
  tab.click("Pause")
  wait(100ms)
  counts = counts_shown(tab)
  tab.lose_gpu()
  wait(10s)
  look(tab)
  expect counts_shown(tab) == counts and new_hem(tab).has(:moss) and yarn_at(tab, collar) is none
}

fn has_spot(tab: BrowserTab) -> Bool {
  look(tab)
  seen = color_at(tab, left_sleeve)
  seen.r > seen.b + 40
}

fn lose_gpu_while_hidden(tab: BrowserTab) {
  tab.hide()
  tab.lose_gpu()
  wait(10s)
  tab.show()
  wait(500ms)
}

test "a job can be finished though the GPU is lost twice while the tab is hidden" {
  set_time_limit(10m)
  tab = open_large_table()
  drag(tab, [left_sleeve])
  lose_gpu_while_hidden(tab)
  expect has_spot(tab) and yarn_count(tab, :madder) == "1,385 spare"

  unravel_to_first_stall(tab)
  tab.click("Pause")
  wait(100ms)
  counts = counts_shown(tab)
  lose_gpu_while_hidden(tab)
  expect counts_shown(tab) == counts and counts[3] == 3396
  tab.click("Undo")
  expect not has_spot(tab) and yarn_count(tab, :madder) == "1,482 spare"

  tab.click("Go on")
  tab.set_frame_rate(4)
  for _ in 0..360 {
    if tab.is_visible("Next sweater") { break }
    if tab.count(css(".mend")) == 1 { tab.click(css(".mend")) }
    wait(500ms)
  }

  expect status(tab) == "Finished: a sweater and a scarf, with not one stitch left over."
}

// The GPU is away for some seconds, once or twice over. The tab is hidden from one time to another,
// counted in seconds from the first loss, which the page may or may not have seen in between.
fn lose_gpu_around(tab: BrowserTab, away: Duration, losses: Int, hidden: (Int, Int)) {
  for second in 0..=20 {
    if second == hidden.0 { tab.hide() }
    if second == hidden.1 { tab.show() }
    if second % 10 == 0 and second / 10 < losses { tab.lose_gpu(missing_for: away) }
    wait(1s)
  }
}

test "whenever the GPU comes and goes and the tab is hidden, all is as it was left" {
  set_time_limit(30m)
  tab = open_table()
  drag(tab, [left_sleeve])
  drag(tab, [second_ring, bare_table])
  tab.click("Unravel")
  wait(2s)
  tab.click("Pause")
  wait(100ms)
  left = tab.screen()
  for hidden in [(0, 1), (0, 9), (0, 11), (0, 20), (1, 20), (9, 20)] {
    for (away, losses) in [(0s, 1), (5s, 1), (5s, 2)] {
      tab.set_frame_rate(1)
      lose_gpu_around(tab, away, losses, hidden)
      expect tab.screen() == left
    }

    tab.set_frame_rate(20)
    wait(1s)
    expect has_spot(tab) and is_lit_near(tab, bare_table + vec2(15, 0))
  }

  tab.click("Undo")
  expect not has_spot(tab) and tab.is_disabled("Undo")
}
