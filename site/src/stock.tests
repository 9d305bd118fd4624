// These beads carry a number as their trip, which the stock ignores.
fn small_stock(sweater: [Yarn], pattern: [Yarn]) -> Stock<Int> { Stock.new(sweater, pattern, 2, 1) }

test "a spool lets two stitches change places" {
  var stock = small_stock([:gold, :sky], [:gold, :sky])
  stock.begin()
  expect stock.unravel(0, 0) and stock.unravel(0, 0)

  // The sweater comes apart from its end, so sky is first, and the needles refuse it.
  expect not stock.knit(0)
  expect stock.wind(0, 0) and stock.knit(0)
  expect stock.unwind(0, 0, 0) and stock.pass(0, 1, 0) and stock.knit(1)
  expect stock.knitted == [:gold, :sky]
}

test "a shortage is counted, and keeps the sweater whole" {
  var stock = small_stock([:gold, :sky, :sky], [:gold, :gold, :gold])
  expect stock.accounts().map(account => account.shortage()) == [0, 0, 0, 2, 0, 0]
  stock.begin()
  expect not stock.unravel(0, 0)
}

test "after unraveling begins, the pattern can't change what's knitted or run short" {
  var stock = small_stock([:moss, :sky, :gold], [:gold, :sky])
  stock.begin()
  expect stock.unravel(0, 0) and stock.knit(0)
  expect not stock.set_pattern([:sky, :gold])
  expect not stock.set_pattern([:gold, :gold])
  expect stock.set_pattern([:gold, :moss])
}
