// All that's on the table, apart from how it's drawn.
import ./camera { Camera }
import ./piece { Piece }
import ./sweaters { Sweater }
import ./yarn { Yarn }

pub data World { shape: Piece, stitches: List<Yarn>, camera: Camera }

pub fn World.new() -> World {
  shape = Piece(piece.old_outline, piece.old_size)
  World { shape, stitches: Sweater.fair_isle.stitches(shape), camera: Camera() }
}
