// Small jobs for the tests of the machine and its stalls.
import shading { vec2 }
import ./bench { Bench }
import ./machine { Machine }
import ./yarn { Yarn }

pub fn stripes(runs: [(Yarn, Size)]) -> List<Yarn> {
  runs.flat_map(((color, size)) => List.filled(size, color))
}

// The entry leads straight to the exit, and has some spools that lead there too.
pub fn simple_bench(spool_count: Int) -> Bench {
  var made = Bench.bare()
  made.join(bench.entry, bench.exit)
  for k in 0..spool_count {
    id = made.add_node(:spool, vec2(800, 100 + F32(k) * 120)) else panic("there's room")
    made.join(bench.entry, id)
    made.join(id, bench.exit)
  }

  made
}

// Runs until the knitting is finished or stalls. `unraveled` is in the order that it comes apart.
pub fn run(unraveled: [Yarn], pattern: [Yarn], network: Bench) -> Machine {
  var made = Machine(unraveled.reversed(), pattern, network)
  made.begin()
  settle(edit made)
  made
}

// Seven minutes at 1×, which is many times what any thread in these tests takes.
const longest_wait = 100_000

// Whatever is on the bench, the needles either get their next stitch or stall.
pub fn settle(edit made: Machine) {
  var waited = 0
  while made.is_working() and not made.is_stalled() {
    knitted = made.stock.knitted.size
    made.tick()
    waited = if made.stock.knitted.size == knitted { waited + 1 } else { 0 }
    if waited > longest_wait {
      panic("the needles have stopped at {knitted}, with no stall")
    }
  }
}
