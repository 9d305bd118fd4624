import ./layout { Layout }
import ./sweaters { Sweater }
import ./yarn { Tally }

fn fits(design: Design, sweater: Sweater) -> Bool {
  pieces = Layout()
  supply = Tally.of(sweater.stitches(pieces.old_sweater))
  needed = Tally.of(design.stitches(pieces.new_sweater))
  Yarn.all.all(color => needed.get(color) <= supply.get(color))
}

test "each design has a sweater with enough yarn for it" {
  expect fits(:fox, :fair_isle) and fits(:sunrise, :icelandic) and fits(:sheep, :argyle)
  expect not fits(:fox, :argyle)
}
