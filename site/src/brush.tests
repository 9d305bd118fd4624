import ./testing/jobs { fox_job, paint_band }
import ./testing/places { brow }

test "a dab paints the stitches under the brush and no others, and takes them from the scarf" {
  pieces = Layout()
  var work = fox_job(pieces)
  (before, spare) = (copy work.colors(), work.spare.get(:moss))
  Brush { color: :moss }.stroke(edit work, pieces, brow, brow)

  changed = List.filled_by(40_000, k => k).filter(place => work.colors()[place] != before[place])
  expect 90 <= changed.size <= 100 and work.spare.get(:moss) == spare - changed.size
  expect changed.all(place => (pieces.new_position(place) - brow).length() <= 11)
}

test "once it has begun, the brush spares what's ordered, and runs dry" {
  pieces = Layout()
  var work = fox_job(pieces)
  work.begin()
  for _ in 0..5000 { work.tick() }
  (before, fixed) = (copy work.colors(), work.machine.orders.end)

  paint_band(edit work, pieces)
  expect fixed > 1400 and work.colors()[..fixed] == before[..fixed]
  expect work.spare.get(:madder) == 0 and work.accounts.all(account => account.shortage() == 0)
}
