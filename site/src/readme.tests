// The job that README.md takes a newcomer through, step by step.
import test_tabs { becomes_true, wait }
import ./testing/places { moon, night }
import ./testing/tabs { choices, counts_shown, drag, open_large_table, status, yarn_count }

with test_tabs

test "the example in README.md runs as it's shown" {
  set_time_limit(10m)
  ready = "There's enough of every color. Paint on the chart, or drag a thread from a ring."
  tab = open_large_table()
  expect status(tab) == ready

  for label in ["Fill", "Paint in moss"] { tab.click(label) }
  drag(tab, [night])
  expect status(tab) == "This pattern is short of 16,267 moss, so the pink stripes have no yarn."
  expect tab.is_disabled("Unravel")
  tab.click("Undo")
  wait(100ms)
  expect status(tab) == ready and yarn_count(tab, :sky) == "1,803 spare"

  tab.click("Paint in sky")
  drag(tab, [moon])
  expect yarn_count(tab, :sky) == "201 spare"

  for label in ["10×", "Unravel"] { tab.click(label) }
  wait(100ms)
  expect status(tab)
    == "Glowing stitches are wanted soon, and the rest wait on spools. You can still paint."
  tab.set_frame_rate(4)
  expect becomes_true(1m, () => tab.is_visible("Add a spool"))
  expect status(tab)
    == "Stalled: the needles want cream, but the moss ahead of it has nowhere to go."
  expect counts_shown(tab)[3] == 3396
  (spool, shortcut) = ("Add a spool", "Draw a shortcut")
  for label in [spool, shortcut, spool, shortcut, spool, spool, shortcut, shortcut] {
    expect becomes_true(1m, () => tab.is_visible(label)) and status(tab).starts_with("Stalled")
    tab.click(label)
    wait(500ms)
  }

  expect becomes_true(1m, () => tab.is_visible("Next sweater"))
  expect status(tab) == "Finished: a sweater and a scarf, with not one stitch left over."
  expect counts_shown(tab) == [0, 0, 0, 50_000]
  tab.click("Next sweater")
  wait(500ms)
  expect choices(tab) == ("icelandic", "sunrise")
}
