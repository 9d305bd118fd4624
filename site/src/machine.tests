import shading { vec2 }
import ./trials { gold_under_sky, run, settle, simple_bench, stripes }

test "stitches that come in the right order need no spool, and are knitted one to a tick" {
  colors = stripes([(:gold, 2000), (:sky, 2000)])
  done = run(colors, colors, simple_bench(0))
  expect done.stock.knitted == colors
  expect done.now < 4000 + 1200
}

test "a junction keeps a stitch that's wanted soon off the spools, and sends the rest there" {
  pattern = stripes([(:sky, 5), (:gold, 10), (:sky, 2000), (:gold, 20)])
  var made = Machine(stripes([(:sky, 2005), (:gold, 30)]), pattern, simple_bench(1))
  made.begin()
  for _ in 0..800 { made.tick() }
  expect made.stock.spools[2].stitches == stripes([(:gold, 20)])
  settle(edit made)
  expect made.stock.knitted == pattern
}

test "it stalls when there's more to hold than the spools can take" {
  (unraveled, pattern) =
    (stripes([(:gold, 3000), (:sky, 3000)]), stripes([(:sky, 3000), (:gold, 3000)]))
  stuck = run(unraveled, pattern, simple_bench(1))
  expect stuck.is_stalled() and stuck.stock.spools[2].stitches.size == 2500
  expect run(unraveled, pattern, simple_bench(2)).is_finished()
}

test "one spool will do for two colors, if the later one is wanted first" {
  unraveled = stripes([(:gold, 500), (:moss, 500), (:sky, 1500)])
  expect run(unraveled, unraveled.reversed(), simple_bench(1)).is_finished()
}

test "a buried color is dug out onto another spool" {
  unraveled = stripes([(:gold, 1000), (:moss, 1400), (:sky, 1500)])
  pattern = stripes([(:sky, 1500), (:gold, 1000), (:moss, 1400)])
  expect run(unraveled, pattern, simple_bench(1)).is_stalled()

  var network = simple_bench(1)
  spare = network.add_node(:spool, vec2(1000, 100)) else panic("there's room")
  expect network.join(2, spare) and network.join(spare, bench.exit)
  expect run(unraveled, pattern, network).is_finished()
}

test "beads that find their spool full go back to a ring they've passed, to reach another" {
  var network = Bench.bare()
  ring = network.add_node(:junction, vec2(835, 400)) else panic("there's room")
  near = network.add_node(:spool, vec2(950, 400)) else panic("there's room")
  far = network.add_node(:spool, vec2(700, 880)) else panic("there's room")
  for (from, to) in [(bench.entry, ring), (ring, near), (bench.entry, far), (ring, bench.entry)] {
    expect network.join(from, to)
  }

  colors = stripes([(:gold, 3000)])
  stuck = run(colors, colors, network)
  expect [near, far].map(id => stuck.stock.spools[id].stitches.size) == [2500, 500]
}

test "the stitches on a spool that's removed go back on the old sweater" {
  var stuck = run(
    stripes([(:gold, 3000), (:sky, 3000)]),
    stripes([(:sky, 3000), (:gold, 3000)]),
    simple_bench(1),
  )
  before = stuck.stock.sweater.size
  var network = stuck.bench
  expect network.remove_node(2)
  stuck.set_bench(network)
  expect stuck.stock.sweater[before..] == stripes([(:gold, 2500)])
}

// There are just enough beads to fill every other place on the way out of the spool and back in.
test "stitches that are dug off a spool don't keep coming back to cover the one that's wanted" {
  expect gold_under_sky(850, 604, 744).is_finished()
}
