import ./testing/machines { simple_bench, stripes }

fn running(ticks: Int) -> Machine {
  pattern = stripes([(:sky, 3000), (:gold, 500)])
  var works = Machine(stripes([(:sky, 3000), (:gold, 500)]), pattern, simple_bench(1))
  works.begin()
  for _ in 0..ticks { works.tick() }
  works
}

test "every loose stitch has one bead" {
  works = running(each(1, 350, 900, 2000, 5000))
  expect all(works, Layout()).size == works.stock.lanes.sum(lane => lane.size) > 0
}

test "spare beads are on the thread to the spool, and wanted ones on the way to the needles" {
  works = running(900)
  (to_exit, to_spool) = (works.bench.threads[0].curve, works.bench.threads[1].curve)
  on_bench = all(works, Layout()).filter(bead => bead.at.x > 680)
  expect on_bench.any(bead => bead.color == :gold) and on_bench.any(bead => bead.color == :sky)
  expect on_bench.all(bead => bead.glow == 1 or to_spool.distance_to(bead.at) < 9)
  expect on_bench.all(
    bead => bead.color != :sky or (bead.glow == 1 and to_exit.distance_to(bead.at) < 9)
  )
}
