// All that's on the table, apart from how it's drawn.
import ./camera { Camera }
import ./designs { Design }
import ./layout { Layout }
import ./scarf
import ./sweaters { Sweater }
import ./yarn { Tally, Yarn }

pub data World { layout: Layout, stitches: List<Yarn>, pattern: List<Yarn>, camera: Camera }

pub fn World.new() -> World {
  pieces = Layout()
  stitches = Sweater.fair_isle.stitches(pieces.old_sweater)
  pattern = scarf.add_to(Design.fox.stitches(pieces.new_sweater), Tally.of(stitches), pieces.scarf)
  World { layout: pieces, stitches, pattern, camera: Camera() }
}
