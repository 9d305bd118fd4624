// When the browser asks before the page is left.
import test_tabs { wait }
import ./testing/places { bare_table, brow, second_ring }
import ./testing/tabs { drag, open_table }

with test_tabs

test "the browser asks before a reload loses a painting or a table, and not if there's neither" {
  set_time_limit(10m)
  tab = open_table()
  tab.click("Unravel")
  wait(1s)
  tab.reload()
  wait(200ms)
  expect tab.browser_messages() == []

  // The painting is still there to undo to.
  tab.click("Paint in moss")
  drag(tab, [brow])
  tab.type("New design", "sunrise")
  wait(100ms)
  tab.reload()
  wait(200ms)
  expect tab.browser_messages() == ["Leave site?"]

  drag(tab, [second_ring, bare_table])
  tab.reload()
  expect tab.browser_messages() == ["Leave site?", "Leave site?"]
}

test "the browser asks before a reload loses what Make do did" {
  set_time_limit(10m)
  tab = open_table()
  tab.type("Old sweater", "icelandic")
  wait(100ms)
  makes_do = each(false, true)
  if makes_do { tab.click("Make do") }
  wait(100ms)
  tab.reload()
  expect tab.browser_messages() == if makes_do { ["Leave site?"] } else { [] }
}
