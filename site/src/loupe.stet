// Two magnifying glasses lie on the table, and show the single stitches where the work is.
import shading { Camera2d, Vec2, vec2 }
import ./bench
import ./layout { Layout }
import ./machine { Machine }
import ./piece { Outline }

pub const radius: F32 = 140

// The radius of the part of the table that a glass shows.
pub const field: F32 = 32

// A glass lies at `at`, with its handle pointing along `handle`, and shows what's at `focus`.
pub data Loupe { at: Vec2, handle: Vec2, focus: Vec2 }

pub data Loupes {
  unraveling: Loupe = Loupe { at: vec2(290, 735), handle: vec2(-0.8, 0.6), focus: vec2(360, 70) },
  knitting: Loupe = Loupe { at: vec2(1552, 795), handle: vec2(0.93, 0.37), focus: vec2(1470, 460) },
}

pub fn Loupe.view(self) -> Camera2d {
  Camera2d { top_left: @focus - field, size: vec2(field, field) * 2 }
}

// Each follows the row that's being worked, unless the pointer is on its sweater.
pub fn Loupes.step(edit self, works: Machine, pieces: Layout, pointer: Vec2?, seconds: F32) {
  (old_row, new_row) = (unraveling_focus(works, pieces), knitting_focus(works, pieces))
  @unraveling.glide(over(piece.old_outline, pointer) else old_row, seconds)
  @knitting.glide(over(piece.new_outline, pointer) else new_row, seconds)
}

fn Loupe.glide(edit self, goal: Vec2, seconds: F32) {
  @focus = @focus.mix(goal, min(seconds * 6, 1))
}

fn over(outline: Outline, pointer: Vec2?) -> Vec2? {
  at = try pointer
  if outline.distance(outline.local(at)) < 0 { at } else { none }
}

// When the old sweater has gone, this glass turns to the ring where the stitches fall into order.
fn unraveling_focus(works: Machine, pieces: Layout) -> Vec2 {
  if works.stock.sweater.is_empty() { return works.bench.nodes[bench.exit].at }
  vec2(360, pieces.old_sweater.position(works.stock.sweater.size - 1).y + 14)
}

fn knitting_focus(works: Machine, pieces: Layout) -> Vec2 {
  if works.is_finished() { return vec2(1590, 245) }
  vec2(1490, pieces.new_position(works.stock.knitted.size).y + 6)
}
