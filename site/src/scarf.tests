fn chevrons() -> Chevrons { Chevrons(Piece(piece.scarf_outline, 10_000)) }

test "a chart and its scarf use every stitch of the sweater" (seed: u8) {
  sweater = List.filled_by(50_000, k => Yarn.all[(k * k / 7 + k / (seed + Int(1))) % 6])
  pattern = add_to(sweater[..40_000], Tally.of(sweater), chevrons())
  expect pattern[..40_000] == sweater[..40_000]
  expect Tally.of(pattern) == Tally.of(sweater)
}

test "the scarf doesn't add to a shortage" {
  sweater = List.filled(30_000, Yarn.gold) + List.filled(20_000, Yarn.sky)
  chart = List.filled(40_000, Yarn.gold)
  pattern = add_to(chart, Tally.of(sweater), chevrons())
  expect pattern[40_000..] == List.filled(10_000, Yarn.sky)
}

test "the stripes run across the scarf, and bend back toward its edges" {
  (shape, picks) = (Piece(piece.scarf_outline, 10_000), chevrons().picks)
  (column, row, pick): (i32, i32, Int) =
    each((0, 19, 19), (0, 20, 20), (1, 20, 60), (0, 0, 360), (249, 39, 359))
  expect picks[shape.cells.find(piece.Cell { column, row }) else panic("it's in the scarf")] == pick
}
