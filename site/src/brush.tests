import shading { vec2 }
import ./bench { Bench }
import ./shortage
import ./stall
import ./testing/places { brow }
import ./yarn { Tally }

fn fox_job(pieces: Layout) -> Job { Job.ready_made(pieces, :fair_isle, :fox, Bench.starter()) }

// A broad band of madder from the collar to the hem, which is more than there's yarn for.
fn paint_band(edit work: Job, pieces: Layout) {
  Brush { color: :madder, width: :broad }.stroke(edit work, pieces, vec2(1460, 60), vec2(1460, 480))
}

test "a dab paints the stitches under the brush and no others, and takes them from the scarf" {
  pieces = Layout()
  var work = fox_job(pieces)
  (before, spare) = (copy work.colors(), work.spare.get(:moss))
  Brush { color: :moss }.stroke(edit work, pieces, brow, brow)

  changed = List.filled_by(40_000, k => k).filter(place => work.colors()[place] != before[place])
  expect 90 <= changed.size <= 100 and work.spare.get(:moss) == spare - changed.size
  expect changed.all(place => (pieces.new_position(place) - brow).length() <= 11)
}

test "painting can make a shortage before unraveling begins, and undoing it mends that" {
  pieces = Layout()
  var work = fox_job(pieces)
  paint_band(edit work, pieces)
  work.remember(fox_job(pieces).colors())
  expect work.accounts[Int(Yarn.madder)].shortage() > 0
  work.undo(pieces)
  expect work.colors() == fox_job(pieces).colors()
}

test "once it has begun, the brush spares what's ordered, and runs dry" {
  pieces = Layout()
  var work = fox_job(pieces)
  work.begin()
  for _ in 0..5000 { work.tick() }
  (before, fixed) = (copy work.colors(), work.machine.orders.end)

  paint_band(edit work, pieces)
  expect fixed > 1400 and work.colors()[..fixed] == before[..fixed]
  expect work.spare.get(:madder) == 0 and work.accounts.all(account => account.shortage() == 0)
}

test "undoing leaves alone the paint that has been knitted" {
  pieces = Layout()
  var work = fox_job(pieces)
  Brush { color: :cream, width: :fine }.stroke(edit work, pieces, vec2(1460, 60), vec2(1460, 480))
  work.remember(fox_job(pieces).colors())
  painted = copy work.colors()
  work.begin()
  work.tick()
  expect work.machine.stock.has_begun
  work.undo(pieces)
  expect work.colors() == painted[..1400] + fox_job(pieces).colors()[1400..]
}

test "undoing is refused, if the knitted paint took yarn that the earlier design needs" {
  pieces = Layout()
  var work = fox_job(pieces)
  (fox, spare) = (copy work.colors(), work.spare.get(:madder))

  // The fox's madder moves to the hem, where 2,000 more stitches of it are then knitted.
  in_hem = fox[..2000].count(color => color == :madder)
  painted = List.filled(2000, Yarn.madder)
    + fox[2000..].map(color => if color == :madder { Yarn.gold } else { color })
  work.recolor(pieces, shortage.make_do(painted, Tally.of(work.machine.stock.original)))
  work.remember(fox)
  work.begin()
  while work.first_free_place() < 2000 {
    work.tick()
    if stall.find(work.machine)?.mend is some(advice) { work.mend(advice) }
  }

  before = copy work
  expect work.undo(pieces) fails account
    and account.color == :madder
    and account.shortage() == 2000 - in_hem - spare
  expect work == before
}
