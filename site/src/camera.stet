// The part of the table that the window shows.
import shading { Camera2d, Vec2, vec2 }

// Everything that's on the table at the start is inside this rectangle.
const table_top_left = vec2(-10, 0)
const table_size = vec2(1860, 960)

// The page's bars cover this many pixels at the top and the bottom of the window.
const top_bar: F32 = 56
const bottom_bar: F32 = 72

// `window` is in CSS pixels.
pub type Camera { window: Vec2 = vec2(1440, 900) }

pub fn Camera.new() -> Camera { Camera {} }

pub fn Camera.resize(edit self, window: Vec2) { @window = window.max(vec2(200, 200)) }

// How many of the table's units there are to a pixel.
pub fn Camera.scale(self) -> F32 {
  max(table_size.x / @window.x, table_size.y / (@window.y - top_bar - bottom_bar))
}

pub fn Camera.view(self) -> Camera2d {
  middle = (@window + vec2(0, top_bar - bottom_bar)) / 2
  Camera2d {
    top_left: table_top_left + table_size / 2 - middle * @scale(),
    size: @window * @scale(),
  }
}

pub fn Camera.to_table(self, pixel: Vec2) -> Vec2 { @view().top_left + pixel * @scale() }

pub fn Camera.to_window(self, at: Vec2) -> Vec2 { (at - @view().top_left) / @scale() }
