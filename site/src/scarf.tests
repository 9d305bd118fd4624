test "a design and its scarf use every stitch of the sweater" (seed: u8) {
  sweater = List.filled_by(50_000, k => Yarn.all[(k * k / 7 + k / (seed + Int(1))) % 6])
  pattern = add_to(sweater[..40_000], Tally.of(sweater), Piece(piece.scarf_outline, 10_000))
  expect pattern[..40_000] == sweater[..40_000]
  expect Tally.of(pattern) == Tally.of(sweater)
}

test "the scarf doesn't add to a shortage" {
  sweater = List.filled(30_000, Yarn.gold) + List.filled(20_000, Yarn.sky)
  design = List.filled(40_000, Yarn.gold)
  pattern = add_to(design, Tally.of(sweater), Piece(piece.scarf_outline, 10_000))
  expect pattern[40_000..] == List.filled(10_000, Yarn.sky)
}
