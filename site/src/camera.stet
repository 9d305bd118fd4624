// The part of the table that the window shows.
import shading { Camera2d, Vec2, vec2 }

// The part of the table that can be seen in a window of any shape.
pub const table_top_left = vec2(-10, 0)
pub const table_size = vec2(1860, 960)

// How many pixels the page's bars cover, at the top and the bottom of the window.
pub data Bars { top: F32 = 56, bottom: F32 = 72 }

const max_zoom: F32 = 16

// `window` is in CSS pixels. The rest is measured in windows: at a zoom of 2, a `corner` of
// (0.5, 0.5) shows the bottom right quarter of what a zoom of 1 does.
pub type Camera {
  window: Vec2 = vec2(1440, 900),
  pub bars: Bars = Bars {},
  zoom: F32 = 1,
  corner: Vec2 = vec2(0, 0),
}

pub fn Camera.new() -> Camera { Camera {} }

// A canvas that's hidden has no size to divide by.
pub fn Camera.resize(edit self, window: Vec2) { @window = window.max(vec2(1, 1)) }

// Moves what was under a gesture by `shift` to `pixel`, and enlarges everything about that point.
pub fn Camera.follow(edit self, pixel: Vec2, shift: Vec2, growth: F32) {
  held = @corner + (pixel - shift) / @window / @zoom
  @zoom = shading.clamp(@zoom * growth, 1, max_zoom)
  @corner = (held - pixel / @window / @zoom).map(x => shading.clamp(x, 0, 1 - 1 / @zoom))
}

// How many of the table's units there are to a pixel.
pub fn Camera.scale(self) -> F32 {
  // In a tiny window, the bars may leave no gap at all.
  gap = max(@window.y - @bars.top - @bars.bottom, 1)
  max(table_size.x / @window.x, table_size.y / gap) / @zoom
}

pub fn Camera.view(self) -> Camera2d {
  whole = @window * (@scale() * @zoom)
  middle = (@window + vec2(0, @bars.top - @bars.bottom)) / @window / 2
  Camera2d {
    top_left: table_top_left + table_size / 2 + (@corner - middle) * whole,
    size: whole / @zoom,
  }
}

pub fn Camera.to_table(self, pixel: Vec2) -> Vec2 { @view().top_left + pixel * @scale() }

pub fn Camera.to_window(self, at: Vec2) -> Vec2 { (at - @view().top_left) / @scale() }

test "zooming keeps the point under the pointer, and zooming out goes back to the whole table" {
  var lens = Camera()
  (pixel, whole) = (vec2(1100, 300), lens.view())
  before = lens.to_table(pixel)
  lens.follow(pixel, vec2(0, 0), 4)
  expect (lens.to_table(pixel) - before).length() < 0.01 and lens.view().size == whole.size / 4

  lens.follow(pixel, vec2(9000, -9000), 0.01)
  expect lens.view() == whole
}

// The picture of the view is stretched over the whole window.
test "the pointer is on what's drawn under it, in a window of any size" (
  width: u8,
  height: u8,
  stretch: (Bool, Bool),
  bars: (u8, u8),
  growth: u8,
  share: (u8, u8),
) {
  window = vec2(F32(width) + 1, F32(height) + 1)
    * vec2(if stretch.0 { 12 } else { 1 }, if stretch.1 { 12 } else { 1 })
  part = vec2(F32(share.0), F32(share.1)) / 255
  var lens = Camera()
  lens.resize(window)
  lens.bars = Bars { top: F32(bars.0), bottom: F32(bars.1) }
  lens.follow(window / 3, vec2(0, 0), F32(growth) / 16)
  drawn = lens.view().top_left + lens.view().size * part
  expect (lens.to_table(window * part) - drawn).length() < lens.scale() / 2
  expect (lens.to_window(drawn) - window * part).length() < 0.5
}
