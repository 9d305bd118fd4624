import shading { Vec2, vec2 }
import ./bench { Kind }
import ./testing/machines { gold_under_sky, run, settle, simple_bench, stripes }

test "stitches that come in the right order need no spool, and are knitted one to a tick" {
  colors = stripes([(:gold, 2000), (:sky, 2000)])
  done = run(colors, colors, simple_bench(0))
  expect done.stock.knitted == colors
  expect done.now < 4000 + 1200
}

test "a junction keeps a stitch that's wanted soon off the spools, and sends the rest there" {
  pattern = stripes([(:sky, 5), (:gold, 10), (:sky, 2000), (:gold, 20)])
  var made = Machine(stripes([(:sky, 2005), (:gold, 30)]), pattern, simple_bench(1))
  made.begin()
  for _ in 0..800 { made.tick() }
  expect made.stock.spools[2].stitches == stripes([(:gold, 20)])
  settle(edit made)
  expect made.stock.knitted == pattern
}

test "wanted soon means within 200 stitches of when a bead would reach the needles" {
  network = simple_bench(1)
  (late, is_soon) = each((200, true), (201, false))
  place = network.threads[0].length() + 280 + late
  pattern = stripes([(:sky, Size(place)), (:gold, 1)])
  var made = Machine(pattern, pattern, network)
  made.begin()
  for _ in 0..301 { made.tick() }
  expect made.stock.lanes[lane_for(place)].size == Int(is_soon)
  expect made.stock.lanes[1].size == Int(not is_soon)
}

test "it stalls when there's more to hold than the spools can take" {
  (unraveled, pattern) =
    (stripes([(:gold, 3000), (:sky, 3000)]), stripes([(:sky, 3000), (:gold, 3000)]))
  stuck = run(unraveled, pattern, simple_bench(1))
  expect stuck.is_stalled() and stuck.stock.spools[2].stitches.size == 2500
  expect run(unraveled, pattern, simple_bench(2)).is_finished()
}

test "a table that's run to rest has finished if it can, and has stalled if it can't" {
  (spools, finishes) = each((1, false), (2, true))
  colors = stripes([(:sky, 3000), (:gold, 3000)])
  var made = Machine(colors, colors, simple_bench(spools))
  made.begin()
  made.run_to_rest()
  expect made.is_finished() == finishes and made.is_stalled() != finishes
}

test "one spool will do for two colors, if the later one is wanted first" {
  unraveled = stripes([(:gold, 500), (:moss, 500), (:sky, 1500)])
  expect run(unraveled, unraveled.reversed(), simple_bench(1)).is_finished()
}

test "a buried color is dug out onto another spool" {
  unraveled = stripes([(:gold, 1000), (:moss, 1400), (:sky, 1500)])
  pattern = stripes([(:sky, 1500), (:gold, 1000), (:moss, 1400)])
  expect run(unraveled, pattern, simple_bench(1)).is_stalled()

  var network = simple_bench(1)
  spare = network.add_node(:spool, vec2(1000, 100)) else panic("there's room")
  expect network.join(2, spare) and network.join(spare, bench.exit)
  expect run(unraveled, pattern, network).is_finished()
}

test "beads that find their spool full go back to a ring they've passed, to reach another" {
  var network = Bench.bare()
  ring = network.add_node(:junction, vec2(835, 400)) else panic("there's room")
  near = network.add_node(:spool, vec2(950, 400)) else panic("there's room")
  far = network.add_node(:spool, vec2(700, 880)) else panic("there's room")
  for (from, to) in [(bench.entry, ring), (ring, near), (bench.entry, far), (ring, bench.entry)] {
    expect network.join(from, to)
  }

  colors = stripes([(:gold, 3000)])
  stuck = run(colors, colors, network)
  expect [near, far].map(id => stuck.stock.spools[id].stitches.size) == [2500, 500]
}

test "the stitches on a spool that's removed go back on the old sweater" {
  var stuck = run(
    stripes([(:gold, 3000), (:sky, 3000)]),
    stripes([(:sky, 3000), (:gold, 3000)]),
    simple_bench(1),
  )
  before = stuck.stock.sweater.size
  var network = stuck.bench
  expect network.remove_node(2)
  stuck.set_bench(network)
  expect stuck.stock.sweater[before..] == stripes([(:gold, 2500)])
}

// There are just enough beads to fill every other place on the way out of the spool and back in.
test "stitches that are dug off a spool don't keep coming back to cover the one that's wanted" {
  expect gold_under_sky(850, 604, 744).is_finished()
}

test "the pattern can change from 1,400 stitches ahead of the needles, and no nearer" {
  colors = stripes([(:gold, 2000), (:sky, 2000)])
  var made = Machine(colors.reversed(), colors, simple_bench(1))
  made.begin()
  while made.stock.knitted.size < 100 { made.tick() }

  (place, is_free) = each((100, false), (1499, false), (1500, true))
  var changed = copy colors
  changed.swap(place, 3999)
  expect made.set_pattern(changed) == is_free
  expect made.stock.pattern == if is_free { changed } else { colors }
}

test "the first 1,400 stitches are fixed as soon as unraveling begins, before any tick" {
  colors = stripes([(:gold, 2000), (:sky, 2000)])
  var made = Machine(colors, colors, simple_bench(1))
  expect made.set_pattern(colors.reversed())
  made.begin()
  expect not made.set_pattern(colors)
}

// ## Beads that have stopped

// In `turned_back`, the ring with the gold's spool, and the threads to it and back from it.
const far_ring: NodeId = 3
const way_out: ThreadId = 0
const way_back: ThreadId = 1

// Gold beads find their spool full and turn back for an empty one, but sky gets there first. So
// they've stopped, with no way on but the thread that they first took. The needles are waiting for
// the last stitch out of the sweater.
fn turned_back() -> Machine {
  var network = Bench.bare()
  nodes: List<(Kind, Vec2)> = [
    (:junction, vec2(760, 400)),
    (:junction, vec2(900, 400)),
    (:spool, vec2(1000, 400)),
    (:spool, vec2(760, 60)),
    (:spool, vec2(760, 800)),
  ]
  for (kind, at) in nodes { expect network.add_node(kind, at) is not none }
  expect network.join(2, far_ring) and network.join(far_ring, 2, [vec2(900, 800)])
  threads: List<(NodeId, NodeId)> = [
    (0, 1),
    (0, 2),
    (far_ring, 4),
    (2, 5),
    (2, 6),
    (4, 1),
    (5, 1),
    (6, 1),
  ]
  for (from, to) in threads { expect network.join(from, to) }

  unraveled = stripes([(:gold, 3650), (:moss, 300), (:sky, 2000), (:cream, 1)])
  pattern = stripes([
    (:cream, 1), (:gold, 1300), (:moss, 1), (:sky, 1), (:gold, 2350), (:moss, 299),
  ]) + stripes([(:sky, 1999)])
  var made = Machine(unraveled.reversed(), pattern, network)
  made.begin()
  for _ in 0..5500 { made.tick() }
  expect made.arrived(way_back) == :gold and made.stock.knitted.is_empty()
  made
}

test "a bead that has stopped goes on once the needles knit" {
  var made = turned_back()
  stopped = made.stock.lanes[way_back].size
  while made.stock.knitted.is_empty() {
    expect made.stock.lanes[way_back].size == stopped
    made.tick()
  }

  // The knitting makes room on the gold's spool, so the first bead takes the way out again.
  while made.stock.lanes[way_back].size == stopped and not made.is_stalled() { made.tick() }
  expect made.stock.lanes[way_out].size == 1
  settle(edit made)
  expect made.is_finished()
}

test "a bead that has stopped goes on once the table changes" {
  var made = turned_back()
  stopped = made.stock.lanes[way_back].size
  var network = made.bench
  expect network.add_spool(vec2(1000, 200), far_ring)
  made.set_bench(network)
  made.tick()
  expect made.stock.knitted.is_empty()
  expect made.stock.lanes[way_back].size == stopped - 1 and made.stock.lanes[way_out].size == 1
}
