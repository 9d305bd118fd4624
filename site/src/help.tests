// The shortcuts that the help lists.
import test_tabs { BrowserTab, css, wait }
import ./helpers { counts_shown, open_large_table, status, unravel_to_first_stall }

with test_tabs

fn open_and_close(tab: BrowserTab, list: Str) {
  tab.click(list)
  tab.press("escape")
  expect tab.is_focused(list)
}

fn press(tab: BrowserTab, key: Str) {
  tab.press(key)
  wait(100ms)
}

fn is_chosen(tab: BrowserTab, label: Str) -> Bool { tab.attribute(label, "aria-pressed") == "true" }

test "the shortcuts work from a list that has been opened and closed, and the knitting is kept" {
  set_time_limit(10m)
  tab = open_large_table()
  unravel_to_first_stall(tab)
  open_and_close(tab, "New design")
  press(tab, "p")
  expect status(tab) == "Paused." and tab.value("New design") == "fox"
  expect counts_shown(tab)[3] == 3396
  press(tab, "s")
  expect is_chosen(tab, "Spool") and tab.value("New design") == "fox"

  open_and_close(tab, "Old sweater")
  press(tab, "x")
  press(tab, "4")
  expect is_chosen(tab, "Snip") and is_chosen(tab, "Paint in gold")
}

test "P unravels straight after a sweater and a design are chosen" {
  set_time_limit(10m)
  tab = open_large_table()
  tab.type("Old sweater", "icelandic")
  tab.type("New design", "sunrise")
  expect tab.is_focused("New design")
  tab.press("p")
  tab.set_frame_rate(4)
  wait(15s)
  expect tab.value("New design") == "sunrise" and counts_shown(tab)[3] > 0
}
