// The three pieces of knitting on the table. A pattern covers the new sweater and then the scarf.
import shading { Vec2 }
import ./piece { Piece }
import ./scarf { Chevrons }

pub data Layout { old_sweater: Piece, new_sweater: Piece, scarf: Piece, chevrons: Chevrons }
  where old_sweater.cells.size == piece.old_size and new_sweater.cells.size == piece.new_size

pub fn Layout.new() -> Layout {
  strip = Piece(piece.scarf_outline, piece.scarf_size)
  Layout {
    old_sweater: Piece(piece.old_outline, piece.old_size),
    new_sweater: Piece(piece.new_outline, piece.new_size),
    chevrons: Chevrons(strip),
    scarf: strip,
  }
}

// Where a place in the pattern lies on the table.
pub fn Layout.new_position(self, place: Int) -> Vec2 {
  if place < piece.new_size { return @new_sweater.position(place) }
  @scarf.position(place - piece.new_size)
}
