// Two magnifying glasses lie on the table, and show the single stitches where the work is.
import shading { Camera2d, Vec2, vec2 }
import ./layout { Layout }
import ./machine { Machine }
import ./piece { Outline }

pub const radius: F32 = 140

// The radius of the part of the table that a glass shows.
pub const field: F32 = 32

const chest = vec2(1590, 245)
const mid_scarf = vec2(1552, 556)

// A glass lies at `at`, with its handle pointing along `handle`, and shows what's at `focus`.
pub data Loupe { at: Vec2, handle: Vec2, focus: Vec2 }

pub data Loupes {
  unraveling: Loupe = Loupe { at: vec2(290, 735), handle: vec2(-0.8, 0.6), focus: vec2(360, 70) },
  knitting: Loupe = Loupe { at: vec2(1552, 795), handle: vec2(0.93, 0.37), focus: chest },
}

pub fn Loupe.view(self) -> Camera2d {
  Camera2d { top_left: @focus - field, size: vec2(field, field) * 2 }
}

// Each follows the row that's being worked, unless the pointer is on its sweater.
pub fn Loupes.step(edit self, works: Machine, pieces: Layout, pointer: Vec2?, seconds: F32) {
  (old_row, new_row) = (unraveling_focus(works, pieces), knitting_focus(works, pieces))
  @unraveling.glide(over(piece.old_outline, pointer) else old_row, seconds)
  @knitting.glide(over(piece.new_outline, pointer) else new_row, seconds)
}

fn Loupe.glide(edit self, goal: Vec2, seconds: F32) {
  @focus = @focus.mix(goal, min(seconds * 6, 1))
}

fn over(outline: Outline, pointer: Vec2?) -> Vec2? {
  at = try pointer
  if outline.distance(outline.local(at)) < 0 { at } else { none }
}

// When the old sweater has gone, this glass turns to the fullest spool, and at last to the scarf.
fn unraveling_focus(works: Machine, pieces: Layout) -> Vec2 {
  if not works.stock.sweater.is_empty() {
    return vec2(360, pieces.old_sweater.position(works.stock.sweater.size - 1).y + 14)
  }

  in_use = works.bench.spool_ids().filter(id => works.stock.spools[id].stitches.size > 0)
  fullest = in_use.max_by(id => works.stock.spools[id].stitches.size / 500) else return mid_scarf
  works.bench.nodes[fullest].at + vec2(0, 24)
}

fn knitting_focus(works: Machine, pieces: Layout) -> Vec2 {
  if not works.is_working() { return chest }
  vec2(1490, pieces.new_position(works.stock.knitted.size).y + 6)
}
