// All that's on the table, apart from how it's drawn.
import shading { Vec2, vec2 }
import ./bench { Bench }
import ./camera { Camera }
import ./layout { Layout }
import ./machine { Machine }
import ./piece
import ./scarf
import ./sweaters { Sweater }
import ./yarn { Tally }

const ticks_a_second: F32 = 240

// `needles` is where the two needles cross. `unspent` is the part of a tick that's left over from
// the last step.
pub type World {
  pub readonly layout: Layout,
  pub readonly machine: Machine,
  pub readonly needles: Vec2 = vec2(1552, 470),
  pub camera: Camera = Camera(),
  unspent: F32 = 0,
}

pub fn World.new() -> World {
  pieces = Layout()
  stitches = Sweater.fair_isle.stitches(pieces.old_sweater)
  design = Sweater.fair_isle.design.stitches(pieces.new_sweater)
  var works =
    Machine(stitches, scarf.add_to(design, Tally.of(stitches), pieces.scarf), Bench.starter())
  works.begin()
  World { layout: pieces, machine: works }
}

pub fn World.step(edit self, seconds: F32) {
  @unspent += seconds * ticks_a_second
  while @unspent >= 1 {
    @machine.tick()
    @unspent -= 1
  }

  @needles = @needles.mix(@needles_goal(), min(seconds * 4, 1))
}

// The needles lean toward the stitch that they're on, and are put down when it's all done.
fn World.needles_goal(self) -> Vec2 {
  middle = piece.new_outline.top_left.x + piece.new_outline.size().x / 2
  if @machine.is_finished() { return vec2(middle, 494) }
  working = @layout.new_position(@machine.stock.knitted.size)
  vec2(shading.mix(middle, working.x, 0.12), working.y)
}
