// A holdup's cause and advice, on a machine by itself. What the user sees of them is tested in
// stalling.tests and waiting.tests.
import random
import shading { vec2 }
import ./designs { Design }
import ./job { Job }
import ./layout { Layout }
import ./scarf
import ./sweaters { Sweater }
import ./testing/machines { gold_under_sky, run, settle, simple_bench, stripes }
import ./yarn { Tally }

// Takes the advice at each stall, and returns how many there were.
fn mend_until_finished(edit works: Machine) -> Int {
  for stalls in 0..100 {
    settle(edit works)
    if works.is_finished() { return stalls }
    stuck = find(works) else panic("the needles have stopped, and no stall is found")
    expect stuck.kind == :stall
    if stuck.cause == :unexplained { panic("a stall has no cause") }
    advice = stuck.advice else panic("a stall has no advice")
    threads = works.bench.threads.size
    advice.apply(edit works)
    if works.bench.threads.size == threads { panic("the advice was refused") }
  }

  panic("the advice isn't getting anywhere")
}

test "a junction with nowhere to put a bead asks for a spool" {
  stuck = run(
    stripes([(:gold, 3000), (:sky, 3000)]),
    stripes([(:sky, 3000), (:gold, 3000)]),
    simple_bench(1),
  )
  expect find(stuck) is some(Holdup {
    kind: :stall,
    wanted: :sky,
    cause: :jammed(:gold),
    node: some(0),
    advice: some(:spool(0, _)),
  })
}

test "a buried color asks for a shortcut, if there's a spool to dig it out onto" {
  var stuck = run(
    stripes([(:gold, 1000), (:moss, 1400), (:sky, 1500)]),
    stripes([(:sky, 1500), (:gold, 1000), (:moss, 1400)]),
    simple_bench(1),
  )
  expect find(stuck) is some(Holdup {
    kind: :stall,
    wanted: :gold,
    cause: :buried(_),
    node: some(2),
    advice: some(:spool(2, _)),
  })

  Advice.spool(bench.entry, vec2(700, 700)).apply(edit stuck)
  for _ in 0..100 { stuck.tick() }
  settle(edit stuck)
  expect find(stuck)?.advice is some(:shortcut(2, _))
}

test "a stall says how deeply the color is buried" {
  stuck = run(
    stripes([(:gold, 1000), (:moss, 1400), (:sky, 1500)]),
    stripes([(:sky, 1500), (:gold, 1000), (:moss, 1400)]),
    simple_bench(1),
  )

  // Some of the moss was wanted soon enough to have set off already.
  held = stuck.stock.spools[2].stitches
  expect held == stripes([(:gold, 1000), (:moss, 1329)]) and find(stuck)?.cause == :buried(1329)
}

test "a color with no thread to the needles asks for one" {
  colors = stripes([(:gold, 10)])
  stuck = run(colors, colors, Bench.bare())
  expect find(stuck) == Holdup {
    kind: :stall,
    wanted: :gold,
    cause: :cut_off,
    node: some(0),
    advice: Advice.shortcut(0, 1),
  }
}

// ## While the beads still move

// To and fro across the table, which takes over a minute.
const long_way = List.filled_by(24, k => vec2(900, F32(50 + k % 2 * 900)))

fn running_for(seconds: Int, unraveled: [Yarn], pattern: [Yarn], network: Bench) -> Machine {
  var works = Machine(unraveled.reversed(), pattern, network)
  works.begin()
  for _ in 0..seconds * 240 { works.tick() }
  expect not works.is_stalled() and not works.is_next_on_its_way()
  works
}

test "a color on a long thread gets a shortcut from the end that has no way to the needles" {
  var network = Bench.bare()
  spool = network.add_node(:spool, vec2(1100, 700)) else panic("there's room")
  network.join(bench.entry, spool, long_way)
  is_spool_joined = each(false, true)
  if is_spool_joined { network.join(spool, bench.exit) }
  colors = stripes([(:gold, 10)])
  node = if is_spool_joined { bench.entry } else { spool }
  found = find(running_for(60, colors, colors, network)) else panic("the wait is long")
  expect found.node == node and found.advice == Advice.shortcut(node, bench.exit)
}

test "a line that's backed up gets advice before one that's moving" {
  var network = Bench.bare()
  spool = network.add_node(:spool, vec2(1100, 700)) else panic("there's room")
  network.join(bench.entry, spool, long_way)
  network.join(spool, bench.exit)
  unraveled = stripes([(:gold, 10), (:sky, 10), (:gold, 10)])
  works = running_for(60, unraveled, stripes([(:gold, 20), (:sky, 10)]), network)
  expect find(works)
    is some(Holdup { kind: :long_wait, node: some(0), advice: some(:spool(0, _)), .. })
}

// A wait's advice is worked out at whatever moment its minute is up.
test "advice that's asked for at any moment can be taken, and doesn't spoil the job" (
  sweater: Sweater,
  design: Design,
  moments: [u8; 6],
) {
  set_time_limit(3m)
  var works = made_do(sweater, design)
  works.begin()
  for tens in moments {
    meddle(edit works, :wait(tens))
    threads = works.bench.threads.size
    (in_long_wait(works).advice else panic("the table isn't full")).apply(edit works)
    expect works.bench.threads.size > threads
  }

  _ = mend_until_finished(edit works)
}

// ## Taking the advice

test "each ready-made job is finished after a few mends" (chosen: Sweater) {
  pieces = Layout()
  sweater = chosen.stitches(pieces.old_sweater)
  pattern =
    scarf.add_to(chosen.design.stitches(pieces.new_sweater), Tally.of(sweater), pieces.chevrons)
  var works = Machine(sweater, pattern, Bench.starter())
  works.begin()
  expect 1 <= mend_until_finished(edit works) <= 10
  expect works.stock.knitted == pattern
}

test "any design can be knitted from any sweater, by making do and taking the advice" (
  sweater: Sweater,
  design: Design,
) {
  set_time_limit(3m)
  var works = made_do(sweater, design)
  works.begin()
  _ = mend_until_finished(edit works)
  expect works.stock.knitted.size == 50_000
}

type Stripe = Int where 1 <= it <= 1200

test "taking the advice finishes any order of stripes" (
  runs: [(Yarn, Stripe); 10],
  seed: u32,
  is_bare: Bool,
) {
  var shuffled = runs.map(((color, size)) => (color, Size(size))), rng = random.new(seed)
  sweater = stripes(shuffled)
  rng.shuffle(edit shuffled)
  var works = run(sweater, stripes(shuffled), if is_bare { Bench.bare() } else { Bench.starter() })
  _ = mend_until_finished(edit works)
  expect works.stock.knitted == stripes(shuffled)
}

test "the worst job there is, six blocks that are wanted from the last to the first, can be finished" {
  blocks = Yarn.all.map(color => (color, Size(8333)))
  var works = run(stripes(blocks), stripes(blocks.reversed()), Bench.bare())
  expect mend_until_finished(edit works) >= 16
}

type Across = Int where 500 <= it <= 1300
type Down = Int where 50 <= it <= 900
type Pick = Int where 0 <= it < 16

type Meddling =
  | wait(u8)
  | spool(Across, Down)
  | junction(Across, Down)
  | join(Pick, Pick)
  | cut_thread(Pick)
  | remove_node(Pick)

fn meddle(edit works: Machine, meddling: Meddling) {
  var made = works.bench
  match meddling {
    :wait(tens) => for _ in 0..Int(tens) * 10 { works.tick() }
    :spool(x, y) => _ = made.add_spool(vec2(F32(x), F32(y)), made.feeder_for(vec2(F32(x), F32(y))))
    :junction(x, y) => _ = made.add_node(:junction, vec2(F32(x), F32(y)))
    :join(from, to) => made.join(from, to)
    :cut_thread(id) => made.remove_thread(id)
    :remove_node(id) => _ = made.remove_node(id)
  }

  works.set_bench(made)
}

test "whatever is done to the bench while it runs, taking the advice still finishes" (
  meddlings: [Meddling; 12],
  seed: u32,
) {
  set_time_limit(3m)
  var rng = random.new(seed)
  var runs = List.filled_by(
    60,
    k => (Yarn.all[rng.below(6)], Size(1 + rng.below(if k % 5 == 0 { 900 } else { 9 }))),
  )
  sweater = stripes(runs)
  rng.shuffle(edit runs)
  var works = Machine(sweater, stripes(runs), Bench.starter())
  works.begin()
  for meddling in meddlings {
    for _ in 0..300 { works.tick() }
    meddle(edit works, meddling)
  }

  _ = mend_until_finished(edit works)
  expect works.stock.knitted == stripes(runs)
}

// A thread can end on something, lead there through a new ring, or go a long way round.
type Way = straight | new_ring(Across, Down) | detour(Across, Down)

// Rings are picked more often than spools, since it's between rings that beads can go round.
type End = ring(Pick) | anything(Pick)

data Drawing { from: End, to: End, way: Way }

fn End.on(self, network: Bench) -> NodeId {
  (ids, pick) = match self {
    :ring(k) => (network.nodes.keys().filter(id => network.nodes[id].kind == :junction), k)
    :anything(k) => (network.nodes.keys(), k)
  }

  ids[pick % ids.size]
}

fn draw_thread(edit works: Machine, drawing: Drawing) {
  var made = works.bench
  (from, to) = (drawing.from.on(made), drawing.to.on(made))
  match drawing.way {
    :straight => made.join(from, to)
    :new_ring(x, y) => if made.add_node(:junction, vec2(F32(x), F32(y))) is some(ring) {
      made.join(from, ring)
      made.join(ring, to)
    }
    :detour(x, y) => made.join(from, to, [vec2(F32(x), F32(y))])
  }

  works.set_bench(made)
}

fn made_do(sweater: Sweater, design: Design) -> Machine {
  pieces = Layout()
  var work = Job.ready_made(pieces, sweater, design, Bench.starter())
  work.make_do(pieces)
  work.machine
}

test "with any thread back from one ring to another, the advice finishes every job" {
  set_time_limit(5m)
  var works = made_do(each(Sweater.all), each(Design.all))
  (from, to): (Pick, Pick) = each((1, 0), (2, 0), (2, 1))
  draw_thread(edit works, Drawing { from: :ring(from), to: :ring(to), way: :straight })
  expect works.bench.threads.size == Bench.starter().threads.size + 1
  works.begin()
  _ = mend_until_finished(edit works)
  expect works.stock.knitted.size == 50_000
}

test "whatever threads are drawn, before or during a whole job, the advice finishes it" (
  sweater: Sweater,
  design: Design,
  before: [Drawing; 4],
  during: [(u8, Drawing); 4],
) {
  set_time_limit(5m)
  var works = made_do(sweater, design)
  for drawing in before { draw_thread(edit works, drawing) }
  works.begin()
  for (tens, drawing) in during {
    meddle(edit works, :wait(tens))
    draw_thread(edit works, drawing)
  }

  drawn = copy works.bench.threads
  _ = mend_until_finished(edit works)
  expect Tally.of(works.stock.knitted) == Tally.of(works.stock.original)
  expect drawn.all((id, thread) => works.bench.threads.get(id) == thread)
}

type Bend = Int where 0 <= it <= 50
type Stream = Int where 600 <= it <= 1400

test "however beads land on a spool, the needles get the stitch that they want from it" (
  down: Bend,
  back: Bend,
  count: Stream,
) {
  set_time_limit(3m)
  var works = gold_under_sky(850 + down, 600 + back, count)
  _ = mend_until_finished(edit works)
  expect works.stock.knitted == works.stock.pattern
}

test "a spool is offered where it only just fits between the rings" {
  var network = Bench.bare()
  network.join(bench.entry, bench.exit)
  for k in 0..8 * 8 {
    at = vec2(F32(480 + k % 8 * 120), F32(70 + k / 8 * 120))
    if network.add_node(:junction, at) is some(ring) { network.join(bench.entry, ring) }
  }

  var by_hand = copy network
  expect by_hand.add_spool(vec2(900, 250), bench.entry)

  unraveled = stripes([(:gold, 2000), (:sky, 2000)])
  var works = run(unraveled, unraveled.reversed(), network)
  expect find(works)?.advice is some(:spool(_, _))
  _ = mend_until_finished(edit works)
}

test "a spool is offered up to 190 threads, and a shortcut up to 191" {
  (count, has_spool, has_shortcut) =
    each((190, true, true), (191, false, true), (192, false, false))
  var network = Bench.bare()
  rings = List.filled_by(
    15,
    k => network.add_node(:junction, vec2(F32(500 + k * 50), 900)) else panic("there's room"),
  )
  for from in rings {
    for to in rings {
      if network.threads.size < count { network.join(from, to) }
    }
  }

  expect network.threads.size == count
  colors = stripes([(:gold, 2000), (:sky, 2000)])
  jammed = find(run(colors, colors.reversed(), network)) else panic("it stalls")
  cut_off = find(run(colors, colors, network)) else panic("it stalls")
  expect (jammed.advice is some(:spool(_, _))) == has_spool
  expect (cut_off.advice is some(:shortcut(_, _))) == has_shortcut
}
