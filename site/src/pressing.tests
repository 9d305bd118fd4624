// Fill, Swap, Mirror and "Match my yarn" on the page.
import shading { Vec2, vec2 }
import test_tabs { BrowserTab, TestColor, css, wait }
import ./testing/places { forehead, left_sleeve, moon, night, right_sleeve, stitch }
import ./testing/tabs {
  color_at, drag, finger_down, finger_move, is_chosen, look, open_hands_free, open_table, point_at,
  status, to_window, yarn_count, yarn_counts,
}
import ./yarn { Yarn }

with test_tabs

const low_moon = stitch(135, 95)

fn chosen(tab: BrowserTab) -> List<Text> {
  wait(100ms)
  labels: List<Text> = ["Fine brush", "Medium brush", "Broad brush", "Fill", "Swap"]
  labels.filter(label => is_chosen(tab, label))
}

test "one of the brushes, Fill and Swap is chosen at a time, whatever the yarn" {
  set_time_limit(10m)
  tab = open_table()
  expect chosen(tab) == ["Medium brush"]
  for label in ["Fill", "Swap", "Medium brush", "Swap", "Fine brush"] {
    tab.click(label)
    tab.click("Paint in sky")
    expect chosen(tab) == [label]
  }
}

test "the counts and the top bar follow a Fill at once, and the browser asks before it's lost" {
  set_time_limit(10m)
  tab = open_hands_free()
  tab.click("Fill")
  tab.click("Paint in moss")
  drag(tab, [night])
  expect status(tab) == "This pattern is short of 16,267 moss, so the pink stripes have no yarn."
  expect tab.texts(css(".skein.short")) == ["16,267 short"]
  expect tab.is_disabled("Unravel") and not tab.is_checked("Hands-free")
  tab.reload()
  expect tab.browser_messages() == ["Leave site?"]
}

test "a press that's refused or changes nothing is no step, and leaves Hands-free on" {
  set_time_limit(10m)
  tab = open_hands_free()
  tab.click("Unravel")
  tab.click("Fill")
  tab.click("Paint in gold")
  for at in [moon, stitch(5, 123), stitch(216, 123), night] { drag(tab, [at]) }
  expect tab.is_visible("That part is knitted, or its stitches are on their way.")
  expect tab.is_visible("That would leave the pattern short of 15,856 gold.")
  expect tab.is_checked("Hands-free") and tab.is_disabled("Undo")
  tab.reload()
  expect tab.browser_messages() == []
}

// The pixels of a square that's as wide as the gap between the mark's dots.
fn pixels_at(tab: BrowserTab, at: Vec2) -> List<TestColor> {
  (x, y) = to_window(tab, at)
  List.filled_by(
    25,
    k => tab.color_at(css("canvas"), x + F64(k % 5) * 2.0 - 4.0, y + F64(k / 5) * 2.0 - 4.0),
  )
}

fn has_green_dot(tab: BrowserTab, at: Vec2) -> Bool {
  pixels_at(tab, at).any(seen => seen.g > 190 and seen.g > seen.r + 15)
}

// Whether there's a green dot on the moon, on the rest of the moon and on the fox's forehead.
fn marks_shown(tab: BrowserTab) -> List<Bool> {
  look(tab)
  [moon, low_moon, forehead].map(at => has_green_dot(tab, at))
}

test "the stitches that a press would recolor are marked, in place of the brush's ring" {
  set_time_limit(10m)
  tab = open_table()
  tab.click("Paint in sky")
  tab.click("Fill")
  point_at(tab, moon)
  expect marks_shown(tab) == [true, false, false]

  scarf = List.filled_by(12, k => vec2(1320 + F32(k) * 7, 556))
  stripes = scarf.map(at => color_at(tab, at))
  drag(tab, [moon, forehead])

  // The glass's brass circle passes over the moon on its way back there.
  point_at(tab, moon)
  wait(1s)
  expect marks_shown(tab) == [false, false, false]
  expect pixels_at(tab, moon).all(seen => seen.b > seen.r + 20 and seen.b < 170)
  expect scarf.map(at => color_at(tab, at)) != stripes

  tab.click("Medium brush")
  point_at(tab, moon)
  look(tab)
  expect pixels_at(tab, moon).any(seen => seen.b > 200)

  tab.click("Undo")
  tab.click("Swap")
  tab.click("Paint in gold")
  point_at(tab, forehead)
  expect marks_shown(tab) == [true, true, true]
  tab.hover("Help")
  expect marks_shown(tab) == [false, false, false]
}

test "a finger that trembles onto another patch keeps its mark on the one that it will fill" {
  set_time_limit(10m)
  tab = open_table(has_touch: true)
  tab.click("Paint in sky")
  tab.click("Fill")
  finger_down(tab, stitch(70, 123))
  finger_move(tab, stitch(73, 123))
  expect marks_shown(tab) == [true, false, false] and tab.is_disabled("Undo")
  tab.finger_up()
  wait(100ms)
  expect yarn_count(tab, :gold) == "3,386 spare"
}

test "Match my yarn stands before Make do while the pattern is short, until it can do no better" {
  set_time_limit(10m)
  tab = open_hands_free(has_touch: each(false, true))
  expect tab.texts(css(".notice button")) == []
  tab.type("Old sweater", "icelandic")
  wait(100ms)
  expect tab.texts(css(".notice button")) == ["Match my yarn", "Make do"]
  tab.click("Match my yarn")
  wait(100ms)
  expect status(tab) == "This pattern is short of 526 cream, so the pink stripes have no yarn."
  expect yarn_count(tab, :indigo) == "769 spare" and yarn_count(tab, :cream) == "526 short"
  expect tab.is_disabled("Match my yarn")

  tab.click("Make do")
  wait(100ms)
  expect tab.texts(css(".notice button")) == [] and tab.is_enabled("Unravel")
  for _ in 0..2 { tab.click("Undo") }
  wait(100ms)
  expect tab.texts(css(".skein.short")) == ["10,425 short"] and tab.is_enabled("Match my yarn")
}

test "the help explains all four, and in a small window it opens at its top and can be closed" {
  set_time_limit(10m)
  tab = open_table()
  tab.resize(640, 360)
  tab.click("Help")
  words = tab.texts(css("dialog strong"))
  expect ["Fill", "Swap", "Match my yarn", "Mirror"].all(name => words.has(name))
  box = tab.bounding_box(css("dialog"))
  expect 0.0 <= box.y and box.y + box.height <= 360.0
  expect tab.bounding_box(css("dialog h2")).y >= box.y
  tab.click("Close")
  expect tab.count(css("dialog")) == 0
}

// ## Mirror

// Whether there's a pale line in the night above the moon, on the fox's forehead and in the trees.
fn line_shown(tab: BrowserTab, x: F32) -> List<Bool> {
  [stitch(30, 123), forehead, stitch(178, 123)].map(at => [-1, 1].any(aside => {
    seen = color_at(tab, vec2(x + F32(aside), at.y))
    min(seen.r, min(seen.g, seen.b)) > 130
  }))
}

// Whether a medium brush of madder has its ring on the left sleeve, and on the right.
fn rings_shown(tab: BrowserTab) -> List<Bool> {
  [left_sleeve, right_sleeve].map(
    at => [vec2(-11, 0), vec2(11, 0), vec2(0, -11), vec2(0, 11)].all(
      rim => pixels_at(tab, at + rim).any(seen => seen.r > 190 and seen.r > seen.g + 40)
    )
  )
}

fn spots_shown(tab: BrowserTab) -> List<Bool> {
  [left_sleeve, right_sleeve].map(at => color_at(tab, at)).map(seen => seen.r > seen.b + 40)
}

test "Mirror shows its line and both rings, and a dab paints both sleeves until it's turned off" {
  set_time_limit(10m)
  tab = open_table()
  expect not tab.is_checked("Mirror")
  tab.click("Mirror")
  point_at(tab, left_sleeve)
  look(tab)
  expect line_shown(tab, 1552) == [true, true, true] and tab.is_disabled("Undo")
  expect [1546, 1558].all(x => line_shown(tab, F32(x)) == [false, false, false])
  expect rings_shown(tab) == [true, true]

  drag(tab, [left_sleeve])
  look(tab)
  expect [Yarn.indigo, :cream, :madder].map(color => yarn_count(tab, color))
    == ["2,305 spare", "1,447 spare", "1,288 spare"]
  expect spots_shown(tab) == [true, true]
  tab.click("Undo")
  wait(100ms)
  expect yarn_count(tab, :madder) == "1,482 spare" and tab.is_disabled("Undo")

  tab.click("Mirror")
  drag(tab, [left_sleeve])
  look(tab)
  expect line_shown(tab, 1552) == [false, false, false] and rings_shown(tab) == [true, false]
  expect spots_shown(tab) == [true, false] and yarn_count(tab, :madder) == "1,385 spare"
}

test "Mirror stays on for another sweater and design, and a Fill's mark shows the twins" {
  set_time_limit(10m)
  (sun, twin, sky) = (stitch(45, 85), stitch(45, 162), stitch(100, 30))
  tab = open_table()
  tab.click("Mirror")
  tab.type("Old sweater", "argyle")
  tab.type("New design", "sheep")
  tab.click("Fill")
  point_at(tab, sun)
  look(tab)
  expect tab.is_checked("Mirror")
  expect [sun, twin, sky].map(at => has_green_dot(tab, at)) == [true, true, false]
  drag(tab, [sun])
  expect status(tab) == "This pattern is short of 413 madder, so the pink stripes have no yarn."
}

test "the browser doesn't ask before a reload if only Mirror was turned on, and it's then off" {
  set_time_limit(10m)
  tab = open_table()
  tab.click("Mirror")
  wait(100ms)
  tab.reload()
  wait(200ms)
  expect tab.browser_messages() == [] and not tab.is_checked("Mirror")
}

test "an Undo that lacks the yarn says so, and can be pressed again" {
  set_time_limit(10m)
  tab = open_table()
  tab.click("Mirror")
  drag(tab, [left_sleeve])
  tab.type("Old sweater", "icelandic")
  for label in ["Make do", "Unravel"] {
    wait(100ms)
    tab.click(label)
  }

  spare = yarn_counts(tab)
  tab.click("Undo")
  wait(100ms)
  expect tab.is_visible("That would leave the pattern short of 10,251 indigo.")
  expect yarn_counts(tab) == spare and tab.is_enabled("Undo")
}
