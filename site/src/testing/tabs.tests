// Helpers for the tests that open the page in a browser's tab.
import shading { Vec2, vec2 }
import test_tabs { BrowserTab, TestColor, becomes_true, css, open_blank_tab, wait }
import ../bench { Bench }
import ../yarn { Yarn }

// ## Setting up

const width = 1100
const height = 640

// A software GPU is slow, so this draws nothing until `look` is called.
pub fn open_hands_free(has_touch: Bool = false) -> BrowserTab {
  tab = open_blank_tab()
  if has_touch { tab.add_touch_screen() }
  tab.add_gpu()
  tab.resize(width, height)
  tab.set_frame_rate(20)
  tab.set_gpu_drawing(false)
  tab.visit("/")
  wait(200ms)
  tab
}

pub fn open_table(has_touch: Bool = false) -> BrowserTab {
  tab = open_hands_free(has_touch: has_touch)
  tab.click("Hands-free")
  tab
}

pub fn open_large_table(has_touch: Bool = false) -> BrowserTab {
  tab = open_table(has_touch: has_touch)
  tab.resize(1440, 900)
  wait(100ms)
  tab
}

// This leaves the pace at 10×.
pub fn unravel_to_first_stall(tab: BrowserTab) {
  tab.click("10×")
  tab.click("Unravel")
  expect becomes_true(30s, () => tab.is_visible("Add a spool"))
}

// ## Where the table is

// Where the table belongs: in the middle of the gap that the bars really leave, and as large as
// fits. `scale` is how many pixels there are to one of its units.
pub data Fit { middle: Vec2, scale: F32 }

pub fn fit_of(tab: BrowserTab) -> Fit {
  [top, bottom] = tab.bounding_boxes(css("main > header, main > footer")) else panic("two bars")
  gap = vec2(F32(top.width), F32(bottom.y - top.height))
  Fit { middle: vec2(0, F32(top.height)) + gap / 2, scale: min(gap.x / 1860, gap.y / 960) }
}

pub fn Fit.pixel_of(self, at: Vec2) -> (F64, F64) {
  pixel = @middle + (at - vec2(920, 480)) * @scale
  (F64(pixel.x), F64(pixel.y))
}

pub fn to_window(tab: BrowserTab, at: Vec2) -> (F64, F64) { fit_of(tab).pixel_of(at) }

// ## Reading the picture

pub fn look(tab: BrowserTab) {
  tab.set_gpu_drawing(true)
  wait(100ms)
  tab.set_gpu_drawing(false)
}

// The color that's drawn at a place on the table.
pub fn Fit.color_at(self, tab: BrowserTab, at: Vec2) -> TestColor {
  (x, y) = @pixel_of(at)
  tab.color_at(css("canvas"), x, y)
}

pub fn color_at(tab: BrowserTab, at: Vec2) -> TestColor { fit_of(tab).color_at(tab, at) }

// Names the yarn that a color could be, in light or in shadow. The table and the brass aren't any.
pub fn yarn_of(seen: TestColor) -> Yarn? {
  brightest = max(seen.r, max(seen.g, seen.b))
  if brightest < 85 { return none }
  Yarn.all.first_where(color => {
    (r, g, b) = (Int(color.hex >> 16), Int(color.hex >> 8) % 256, Int(color.hex) % 256)
    full = max(r, max(g, b))
    [(seen.r, r), (seen.g, g), (seen.b, b)].all(
      ((shown, dyed)) => (shown * 100 / brightest - dyed * 100 / full).abs() <= 7
    )
  })
}

pub fn yarn_at(tab: BrowserTab, at: Vec2) -> Yarn? { yarn_of(color_at(tab, at)) }

// The yarn that shows along a short level line.
pub fn yarns_across(tab: BrowserTab, at: Vec2) -> List<Yarn> {
  List.filled_by(8, k => at + vec2(F32(k) * 7 - 25, 0)).filter_map(place => yarn_at(tab, place))
}

// The yarn that shows down the new sweater's hem.
pub fn new_hem(tab: BrowserTab) -> List<Yarn> {
  List
    .filled_by(24, k => vec2(1550 + F32(k % 3) * 2, 454 + F32(k / 3) * 2))
    .filter_map(at => yarn_at(tab, at))
}

// The yarn that shows just outside the hubs of the starter's spools.
pub fn wound_yarn(tab: BrowserTab) -> List<Yarn> {
  network = Bench.starter()
  network.spool_ids().filter_map(id => yarn_at(tab, network.nodes[id].at + vec2(-16, -4)))
}

// Whether there's anything brighter than the table.
pub fn is_lit_near(tab: BrowserTab, at: Vec2) -> Bool {
  List.filled_by(7, k => color_at(tab, at + vec2(F32(k) * 1.5 - 4.5, 0))).any(seen => seen.r > 105)
}

// The pixels of a square that's as wide as the gap between the mark's dots.
pub fn pixels_at(tab: BrowserTab, at: Vec2) -> List<TestColor> {
  (x, y) = to_window(tab, at)
  List.filled_by(
    25,
    k => tab.color_at(css("canvas"), x + F64(k % 5) * 2.0 - 4.0, y + F64(k / 5) * 2.0 - 4.0),
  )
}

// Whether the mark of a Fill or a Swap is there.
pub fn has_green_dot(tab: BrowserTab, at: Vec2) -> Bool {
  pixels_at(tab, at).any(seen => seen.g > 190 and seen.g > seen.r + 15)
}

// ## Reading the bars

pub fn status(tab: BrowserTab) -> Text { tab.texts(css(".notice p")).join("") }

// The stitches that are in the old sweater, on threads, on spools and knitted.
pub fn counts_shown(tab: BrowserTab) -> List<Int> {
  tab.texts(css("dd")).filter_map(count => count.replace(",", "").to_int())
}

// What a yarn's button says, such as "1,482 spare" or "526 short".
pub fn yarn_count(tab: BrowserTab, color: Yarn) -> Text {
  tab.texts("Paint in {color.name}").join("")
}

// Those of indigo, cream, madder, gold, moss and sky.
pub fn yarn_counts(tab: BrowserTab) -> List<Text> { tab.texts(css(".skein")) }

pub fn choices(tab: BrowserTab) -> (Text, Text) {
  (tab.value("Old sweater"), tab.value("New design"))
}

pub fn is_chosen(tab: BrowserTab, label: Str) -> Bool {
  tab.attribute(label, "aria-pressed") == "true"
}

// ## Pressing on the table

pub fn point_at(tab: BrowserTab, at: Vec2) {
  (x, y) = to_window(tab, at)
  tab.point_at(css("canvas"), x, y)
}

pub fn finger_down(tab: BrowserTab, at: Vec2, finger: Int = 1) {
  (x, y) = to_window(tab, at)
  tab.finger_down(css("canvas"), x, y, finger: finger)
}

pub fn finger_move(tab: BrowserTab, at: Vec2, finger: Int = 1) {
  (x, y) = to_window(tab, at)
  tab.finger_move(css("canvas"), x, y, finger: finger)
}

pub fn press_times(tab: BrowserTab, key: Str, count: Int) {
  for _ in 0..count { tab.press(key) }
}

// Steers the crosshair with the arrows, as someone who's watching it would.
pub fn steer(tab: BrowserTab, to: Vec2) {
  (x, y) = to_window(tab, to)
  box = tab.bounding_box(css(".crosshair"))
  ways = [
    (x - box.x - box.width / 2.0, "left", "right"),
    (y - box.y - box.height / 2.0, "up", "down"),
  ]
  for (gap, back, on) in ways {
    (key, pixels) = (if gap < 0.0 { back } else { on }, gap.abs().round().to_int_clamped())
    press_times(tab, key, pixels / 10)
    press_times(tab, "shift+{key}", pixels % 10)
  }
}

// The keys need the crosshair to be on show already.
pub type Pointer = mouse | finger | keys

pub fn Pointer.press(self, tab: BrowserTab, at: Vec2) {
  match self {
    :mouse => {
      point_at(tab, at)
      tab.pointer_down()
    }
    :finger => finger_down(tab, at)
    :keys => {
      steer(tab, at)
      tab.key_down("space")
    }
  }
}

fn Pointer.move(self, tab: BrowserTab, to: Vec2) {
  match self {
    :mouse => point_at(tab, to)
    :finger => finger_move(tab, to)
    :keys => {
      steer(tab, to)
      tab.key_repeat("space")
    }
  }
}

pub fn Pointer.lift(self, tab: BrowserTab) {
  match self {
    :mouse => tab.pointer_up()
    :finger => tab.finger_up()
    :keys => tab.key_up("space")
  }
}

// Presses at the first of some places on the table, and lets go at the last.
pub fn drag(tab: BrowserTab, places: [Vec2], by: Pointer = :mouse) {
  drag_with(tab, places, by, () => {})
}

pub fn drag_with(tab: BrowserTab, places: [Vec2], pointer: Pointer, after_each_move: fn()) {
  pointer.press(tab, places[0])
  for at in places[1..] {
    pointer.move(tab, at)
    after_each_move()
  }

  pointer.lift(tab)
  wait(100ms)
}
