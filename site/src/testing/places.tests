// The places on the table that the tests press and look at.
import shading { Vec2, vec2 }

// ## The old sweater

// This is the first to come apart. In Fair Isle it's moss.
pub const collar = vec2(285, 84)

// ## The new sweater

// The middle of a stitch, by its row and column, counted from 1 at the top left.
pub fn stitch(row: Int, column: Int) -> Vec2 { vec2(1305 + F32(column) * 2, 35 + F32(row) * 2) }

// These two are twins.
pub const left_sleeve = stitch(120, 30)
pub const right_sleeve = stitch(120, 217)

// This is among the first 1,400 stitches, so it can't change once unraveling has begun.
pub const hem = vec2(1552, 469)

// In Fox, the moon is gold, the night is indigo and the forehead is madder.
pub const moon = stitch(55, 123)
pub const night = stitch(100, 30)
pub const forehead = stitch(85, 123)

// The fox's head cuts this part of the moon off from the rest.
pub const low_moon = stitch(135, 95)

// These two are on the line between the middle columns, just below the forehead and just above
// `moon`, and have the same colors.
pub const brow = vec2(1552, 215)
pub const high_moon = vec2(1552, 135)

// ## The starting table

pub const first_ring = vec2(660, 400)
pub const second_ring = vec2(835, 530)
pub const third_ring = vec2(1030, 440)
pub const silver_ring = vec2(1215, 500)
pub const upper_left_spool = vec2(745, 170)
pub const lower_left_spool = vec2(700, 730)

// There's room here for a ring or a spool.
pub const bare_table = vec2(900, 860)
