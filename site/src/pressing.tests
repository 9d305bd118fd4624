// Fill and Swap on the page.
import test_tabs { BrowserTab, css, wait }
import ./helpers { drag, open_hands_free, open_table, status, stitch }

with test_tabs

const moon = stitch(55, 123)
const night = stitch(100, 30)

fn chosen(tab: BrowserTab) -> List<Text> {
  wait(100ms)
  labels: List<Text> = ["Fine brush", "Medium brush", "Broad brush", "Fill", "Swap"]
  labels.filter(label => tab.attribute(label, "aria-pressed") == "true")
}

test "one of the brushes, Fill and Swap is chosen at a time, whatever the yarn" {
  set_time_limit(10m)
  tab = open_table()
  expect chosen(tab) == ["Medium brush"]
  for label in ["Fill", "Swap", "Medium brush", "Swap", "Fine brush"] {
    tab.click(label)
    tab.click("Paint in sky")
    expect chosen(tab) == [label]
  }
}

test "the counts and the top bar follow a Fill at once, and the browser asks before it's lost" {
  set_time_limit(10m)
  tab = open_hands_free()
  tab.click("Fill")
  tab.click("Paint in moss")
  drag(tab, [night])
  expect status(tab) == "This pattern is short of 16,267 moss, so the pink stripes have no yarn."
  expect tab.texts(css(".skein.short")) == ["16,267 short"]
  expect tab.is_disabled("Unravel") and not tab.is_checked("Hands-free")
  tab.reload()
  expect tab.browser_messages() == ["Leave site?"]
}

test "a press that's refused or changes nothing is no step, and leaves Hands-free on" {
  set_time_limit(10m)
  tab = open_hands_free()
  tab.click("Unravel")
  tab.click("Fill")
  tab.click("Paint in gold")
  for at in [moon, stitch(5, 123), stitch(216, 123), night] { drag(tab, [at]) }
  expect tab.is_visible("That part is knitted, or its stitches are on their way.")
  expect tab.is_visible("That would leave the pattern short of 15,856 gold.")
  expect tab.is_checked("Hands-free") and tab.is_disabled("Undo")
  tab.reload()
  expect tab.browser_messages() == []
}
