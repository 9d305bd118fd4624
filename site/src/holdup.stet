// What holds up the needles, in a stall or a long wait, and the advice that would get them going.
import shading { Vec2 }
import ./bench { Bench, NodeId }
import ./machine { Machine }
import ./routes
import ./yarn { Yarn }

// A wait is long once it has lasted this many ticks.
const long_wait = 60 * machine.ticks_a_second

// Nothing moves in a stall, and in a long wait the beads still do.
pub type Kind = stall | long_wait

// The wanted color has no thread to the exit, is under others on a spool, or is in a line behind a
// bead that has nowhere to go. A long wait may have none of these causes. No stall is known to have
// another, but one would still be shown.
pub type Cause = cut_off | buried(depth: Int) | jammed(by: Yarn) | unexplained

// The spool or shortcut that's shown dashed. To take it is to mend the holdup.
pub type Advice = spool(from: NodeId, at: Vec2) | shortcut(from: NodeId, to: NodeId)

// `node` is circled in red. There may be no `advice` on a full table, and a long wait then has no
// `node` either.
pub data Holdup { kind: Kind, wanted: Yarn, cause: Cause, node: NodeId?, advice: Advice? }

// A stall takes the place of a wait, and a wait is nearly over once its stitch is on its way.
pub fn kind_of(works: Machine) -> Kind? {
  if works.is_stalled() { return :stall }
  if works.waited() < long_wait or works.is_finished() or works.is_next_on_its_way() { return none }
  :long_wait
}

// Whether this is the kind of holdup that a machine has, with advice unless its table is full. A
// stall may have some even then, since a shortcut can still fit.
pub spec fn describes(known: Holdup?, works: Machine) -> Bool {
  known?.kind == kind_of(works)
    and if known is some(it) {
      if works.bench.is_full() {
        it.kind == :stall or it.advice is none
      } else {
        it.advice is not none
      }
    }
}

// Call this after each tick, and each change to the bench. A holdup takes a while to work out, and
// its advice has to stay in one place, so it's kept for as long as it's of the right kind.
pub fn update(edit known: Holdup?, works: Machine) {
  if known?.kind != kind_of(works) { known = find(works) }
}

pub fn find(works: Machine) -> Holdup? {
  claim describes(result, works)
  claim if result is some(it) {
    works.stock.pattern.get(works.stock.knitted.size) == it.wanted
  }

  match try kind_of(works) {
    :stall => in_stall(works)
    :long_wait => in_long_wait(works)
  }
}

fn in_stall(works: Machine) -> Holdup {
  (kind, wanted) = (Kind.stall, works.wanted())
  diagnose(works, kind, wanted) else Holdup {
    kind,
    wanted,
    cause: :unexplained,
    node: bench.entry,
    advice: room_for(works, wanted, bench.entry),
  }
}

// A wait has the same causes as a stall, or else the color is in a line that's moving freely.
fn in_long_wait(works: Machine) -> Holdup {
  proved require not works.is_finished()
  claim result.kind == :long_wait and result.wanted == works.wanted()
  claim (result.advice is none) == works.bench.is_full()

  (kind, wanted) = (Kind.long_wait, works.wanted())
  plain = Holdup { kind, wanted, cause: :unexplained, node: none, advice: none }
  if works.bench.is_full() { return plain }
  if diagnose(works, kind, wanted) is some(found) { return found }

  // If both ends of the line have a way to the needles, it's only long, and this may not be needed.
  (lane, end) = line_with(works, wanted)
  start = if lane < machine.loose_end { works.bench.threads[lane].from } else { bench.entry }
  if [end, start].first_where(id => works.posts[id].to_exit is none) is some(node) {
    return Holdup { ..plain, node, advice: way_out(works, wanted, node) }
  }

  Holdup { ..plain, node: start, advice: room_for(works, wanted, start) }
}

fn diagnose(works: Machine, kind: Kind, wanted: Yarn) -> Holdup? {
  claim if result is some(it) {
    it.kind == kind and it.wanted == wanted and (it.advice is not none or works.bench.is_full())
  }

  claim if result is some(it) and it.cause is :buried(depth) {
    it.node is some(node) and depth == works.stock.spools[node].depth_of(wanted)
  }

  if stranded_at(works, wanted) is some(node) {
    return Holdup { kind, wanted, cause: :cut_off, node, advice: way_out(works, wanted, node) }
  }

  if works.holding.digging is some(node) and works.stock.spools[node].holds(wanted) {
    held = works.stock.spools[node]
    (top, cause) = (try held.stitches.last(), Cause.buried(held.depth_of(wanted)))
    return Holdup { kind, wanted, cause, node, advice: room_for(works, top, node) }
  }

  (lane, node) = line_with(works, wanted)
  head = try works.arrived(lane)
  if head == wanted {
    return Holdup { kind, wanted, cause: :cut_off, node, advice: way_out(works, wanted, node) }
  }

  Holdup { kind, wanted, cause: :jammed(head), node, advice: room_for(works, head, node) }
}

// A spool that holds the color, and has no way to the exit.
fn stranded_at(works: Machine, color: Yarn) -> NodeId? {
  works.bench.spool_ids()
    .first_where(id => works.stock.spools[id].holds(color) and works.posts[id].to_exit is none)
}

// A lane that a color is in, and the node at its end. One that's backed up comes before one that's
// moving. A color that isn't on any thread has still to come through the loose end.
fn line_with(works: Machine, color: Yarn) -> (Size, NodeId) {
  var lines = List<(Size, NodeId)>()
  for id, thread in works.bench.threads {
    if works.stock.lanes[id].any(bead => bead.color == color) { lines.push((id, thread.to)) }
  }

  is_to_come = works.stock.sweater.has(color)
    or works.stock.lanes[machine.loose_end].any(bead => bead.color == color)
  if is_to_come or lines.is_empty() { lines.push((machine.loose_end, bench.entry)) }
  lines.first_where(((lane, _)) => works.arrived(lane) is not none) else lines[0]
}

// A thread to the exit, or if there's one already, somewhere else for the color to go.
fn way_out(works: Machine, color: Yarn, from: NodeId) -> Advice? {
  if works.bench.can_join(from, bench.exit) { return :shortcut(from, bench.exit) }
  room_for(works, color, from)
}

// A thread to the nearest place that would take the color, or else a new spool. A spool that's
// nearly full isn't worth a thread.
fn room_for(works: Machine, color: Yarn, from: NodeId) -> Advice? {
  claim result is not none or works.bench.is_full()

  (network, spools) = (works.bench, works.stock.spools)
  homes = network.spool_ids()
    .filter(id => works.holding.suits(id, color, spools) and spools[id].stitches.size < 2000)
  here = network.nodes[from].at
  ends = network.nodes.keys().sorted_by(id => (network.nodes[id].at - here).length())
  if ends.first_where(to => opens_a_way(network, from, to, homes)) is some(to) {
    return :shortcut(from, to)
  }

  :spool(from, try network.clearing_near(here))
}

// Whether beads would take a new thread to reach one of some spools. They go by the shortest route,
// so it's no help if that's still along a thread that's jammed.
fn opens_a_way(network: Bench, from: NodeId, to: NodeId, homes: [NodeId]) -> Bool {
  var tried = copy network
  if homes.is_empty() or not tried.join(from, to) { return false }
  routes.routes_from(tried, from)
    .any(route => homes.has(route.to) and not network.threads.has(route.legs[0].thread))
}

pub fn Advice.apply(self, edit works: Machine) {
  claim not works.is_stalled() and works.waited() == 0 and works.bench.keeps(old works.bench)

  var made = works.bench
  _ = match self {
    :spool(from, at) => made.add_spool(at, from)
    :shortcut(from, to) => made.join(from, to)
  }

  works.set_bench(made)
}
