// Works out why the needles have stopped or are kept waiting, and where a spool or a shortcut would
// get them going.
import shading { Vec2 }
import ./bench { Bench, NodeId }
import ./machine { Machine }
import ./routes
import ./yarn { Yarn }

// The wanted color has no thread to the exit, is under others on a spool, or is in a line behind a
// bead that has nowhere to go. No stall is known to have another cause, but one would still be
// shown.
pub type Cause = cut_off | buried(depth: Int) | jammed(by: Yarn) | unexplained

pub type Mend = spool(from: NodeId, at: Vec2) | shortcut(from: NodeId, to: NodeId)

// There's no `mend` if the bench can't take another spool or thread.
pub data Stall { wanted: Yarn, node: NodeId, cause: Cause, mend: Mend? }

// The place that holds up the needles while the beads still move, and what would help.
pub data Advice { node: NodeId, mend: Mend }

pub fn find(works: Machine) -> Stall? {
  claim (result is not none) == works.is_stalled()
  claim if result is some(stuck) {
    works.stock.pattern.get(works.stock.knitted.size) == stuck.wanted
      and (stuck.mend is not none or works.bench.is_full())
  }

  if not works.is_stalled() { return none }
  wanted = works.wanted()
  diagnose(works, wanted) else Stall {
    wanted,
    node: bench.entry,
    cause: :unexplained,
    mend: room_for(works, wanted, bench.entry),
  }
}

// A wait has the same causes as a stall, or else the color is in a line that's moving freely.
pub fn advise(works: Machine) -> Advice? {
  proved require not works.is_finished()
  claim (result is none) == works.bench.is_full()

  if works.bench.is_full() { return none }
  wanted = works.wanted()
  if diagnose(works, wanted) is some(stuck) {
    return Advice { node: stuck.node, mend: try stuck.mend }
  }

  // If both ends of the line have a way to the needles, it's only long, and this may not be needed.
  (lane, end) = line_with(works, wanted)
  start = if lane < machine.loose_end { works.bench.threads[lane].from } else { bench.entry }
  if [end, start].first_where(id => works.posts[id].to_exit is none) is some(node) {
    return Advice { node, mend: try way_out(works, wanted, node) }
  }

  Advice { node: start, mend: try room_for(works, wanted, start) }
}

fn diagnose(works: Machine, wanted: Yarn) -> Stall? {
  claim if result is some(stuck) {
    stuck.wanted == wanted and (stuck.mend is not none or works.bench.is_full())
  }

  claim if result is some(stuck) and stuck.cause is :buried(depth) {
    depth == works.stock.spools[stuck.node].depth_of(wanted)
  }

  if stranded_at(works, wanted) is some(node) {
    return Stall { wanted, node, cause: :cut_off, mend: way_out(works, wanted, node) }
  }

  if works.holding.digging is some(node) and works.stock.spools[node].holds(wanted) {
    held = works.stock.spools[node]
    top = try held.stitches.last()
    return Stall {
      wanted,
      node,
      cause: :buried(held.depth_of(wanted)),
      mend: room_for(works, top, node),
    }
  }

  (lane, node) = line_with(works, wanted)
  head = try works.arrived(lane)
  if head == wanted {
    return Stall { wanted, node, cause: :cut_off, mend: way_out(works, wanted, node) }
  }

  Stall { wanted, node, cause: :jammed(head), mend: room_for(works, head, node) }
}

// A spool that holds the color, and has no way to the exit.
fn stranded_at(works: Machine, color: Yarn) -> NodeId? {
  works.bench.spool_ids()
    .first_where(id => works.stock.spools[id].holds(color) and works.posts[id].to_exit is none)
}

// A lane that a color is in, and the node at its end. One that's backed up comes before one that's
// moving. A color that isn't on any thread has still to come through the loose end.
fn line_with(works: Machine, color: Yarn) -> (Size, NodeId) {
  var lines = List<(Size, NodeId)>()
  for id, thread in works.bench.threads {
    if works.stock.lanes[id].any(bead => bead.color == color) { lines.push((id, thread.to)) }
  }

  is_to_come = works.stock.sweater.has(color)
    or works.stock.lanes[machine.loose_end].any(bead => bead.color == color)
  if is_to_come or lines.is_empty() { lines.push((machine.loose_end, bench.entry)) }
  lines.first_where(((lane, _)) => works.arrived(lane) is not none) else lines[0]
}

// A thread to the exit, or if there's one already, somewhere else for the color to go.
fn way_out(works: Machine, color: Yarn, from: NodeId) -> Mend? {
  if works.bench.can_join(from, bench.exit) { return :shortcut(from, bench.exit) }
  room_for(works, color, from)
}

// A thread to the nearest place that would take the color, or else a new spool. A spool that's
// nearly full isn't worth a thread.
fn room_for(works: Machine, color: Yarn, from: NodeId) -> Mend? {
  claim result is not none or works.bench.is_full()

  (network, spools) = (works.bench, works.stock.spools)
  homes = network.spool_ids()
    .filter(id => works.holding.suits(id, color, spools) and spools[id].stitches.size < 2000)
  here = network.nodes[from].at
  ends = network.nodes.keys().sorted_by(id => (network.nodes[id].at - here).length())
  if ends.first_where(to => opens_a_way(network, from, to, homes)) is some(to) {
    return :shortcut(from, to)
  }

  :spool(from, try network.clearing_near(here))
}

// Whether beads would take a new thread to reach one of some spools. They go by the shortest route,
// so it's no help if that's still along a thread that's jammed.
fn opens_a_way(network: Bench, from: NodeId, to: NodeId, homes: [NodeId]) -> Bool {
  var tried = copy network
  if homes.is_empty() or not tried.join(from, to) { return false }
  routes.routes_from(tried, from)
    .any(route => homes.has(route.to) and not network.threads.has(route.legs[0].thread))
}

pub fn Mend.apply(self, edit works: Machine) {
  claim not works.is_stalled() and works.waited() == 0 and works.bench.keeps(old works.bench)

  var made = works.bench
  _ = match self {
    :spool(from, at) => made.add_spool(at, from)
    :shortcut(from, to) => made.join(from, to)
  }

  works.set_bench(made)
}
