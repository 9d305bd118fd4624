// Helpers for the tests that run a Machine by itself, mostly on small jobs.
import shading { Vec2, vec2 }
import ../bench { Bench }
import ../machine { Machine }
import ../yarn { Yarn }

pub fn stripes(runs: [(Yarn, Size)]) -> List<Yarn> {
  runs.flat_map(((color, size)) => List.filled(size, color))
}

// The entry leads straight to the exit, and has some spools that lead there too.
pub fn simple_bench(spool_count: Int) -> Bench {
  var made = Bench.bare()
  made.join(bench.entry, bench.exit)
  for k in 0..spool_count {
    id = made.add_node(:spool, vec2(800, 100 + F32(k) * 120)) else panic("there's room")
    made.join(bench.entry, id)
    made.join(id, bench.exit)
  }

  made
}

// The needles come to want gold just as beads of sky begin to land on it, one in every two ticks.
// The gold's spool has a long thread in, and a thread back to the entry. `down` and `back` bend
// those, and `count` is how many beads of sky there are.
pub fn gold_under_sky(down: Int, back: Int, count: Size) -> Machine {
  var network = Bench.bare()
  network.join(bench.entry, bench.exit)
  spools: List<(Vec2, List<Vec2>)> = [
    (vec2(800, 100), []),
    (vec2(1200, 100), [vec2(600, 900)]),
    (vec2(1100, 700), [vec2(600, F32(down))]),
  ]
  for (at, by_way_of) in spools {
    id = network.add_node(:spool, at) else panic("there's room")
    expect network.join(bench.entry, id, by_way_of) and network.join(id, bench.exit)
  }

  expect network.join(4, bench.entry, [vec2(880, F32(back))])
  unraveled = stripes([
    (:indigo, 1399), (:gold, 1), (:moss, 10), (:gold, 1499), (:sky, 1), (:cream, 1),
  ]) + List.filled_by(count * 2 - 2, k => if k % 2 == 0 { Yarn.sky } else { Yarn.moss })
  pattern =
    stripes([(:cream, 1), (:indigo, 1399), (:gold, 1500), (:sky, count), (:moss, count + 9)])
  run(unraveled, pattern, network)
}

// Runs until the knitting is finished or stalls. `unraveled` is in the order that it comes apart.
pub fn run(unraveled: [Yarn], pattern: [Yarn], network: Bench) -> Machine {
  var made = Machine(unraveled.reversed(), pattern, network)
  made.begin()
  settle(edit made)
  made
}

// Seven minutes at 1×, which is many times what any thread in these tests takes.
const longest_wait = 100_000

// Whatever is on the bench, the needles either get their next stitch or stall. They're never kept
// waiting for a stitch that's within reach, and no stall is due to the limit on digging or to a
// bead that has found its spool full.
pub fn settle(edit made: Machine) {
  var waited = 0
  while made.is_working() and not made.is_stalled() {
    (knitted, was_in_reach) = (made.stock.knitted.size, is_in_reach(made))
    made.tick()
    if was_in_reach and is_unsent(made) { panic("stitch {knitted} was left on a spool") }
    waited = if made.stock.knitted.size == knitted { waited + 1 } else { 0 }
    if waited > longest_wait {
      panic("the needles have stopped at {knitted}, with no stall")
    }

    if made.digs == machine.max_digs { panic("the digging for stitch {knitted} goes in circles") }
  }

  for id, thread in made.bench.threads {
    if made.bench.nodes[thread.to].kind == :spool and not made.stock.lanes[id].is_empty() {
      if made.is_stalled() { panic("a bead has stopped outside spool {thread.to}") }
    }
  }
}

// Whether no stitch has set off for the place that the needles are at.
fn is_unsent(made: Machine) -> Bool {
  made.stock.lanes[machine.lane_for(made.stock.knitted.size)].is_empty()
}

// Whether the needles are waiting for a color that's on top of a spool with a way to them.
fn is_in_reach(made: Machine) -> Bool {
  wanted = made.stock.pattern[made.stock.knitted.size]
  is_unsent(made)
    and made.bench.nodes.any(
      (id, _) => made.stock.spools[id].stitches.last() == wanted
        and made.posts[id].to_exit is not none
    )
}
