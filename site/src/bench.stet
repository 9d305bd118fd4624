// The junctions and spools on the table, and the threads that join them.
import shading { Vec2, vec2 }
import ./camera { table_size, table_top_left }
import ./curve { Curve }

pub const max_nodes = 64
pub const max_threads = 192

pub type NodeId = Int where 0 <= it < max_nodes
pub type ThreadId = Int where 0 <= it < max_threads

// The old sweater's loose end comes in at the entry, and the exit leads on to the needles.
pub const entry: NodeId = 0
pub const exit: NodeId = 1

pub table Kind | radius: F32 {
  junction     | 19
  spool        | 53
  exit         | 19
}

pub data Node { kind: Kind, at: Vec2 }

pub fn Node.covers(self, at: Vec2, slack: F32) -> Bool {
  (@at - at).length() < @kind.radius + slack
}

// Beads run along a thread in one direction.
pub data Thread { from: NodeId, to: NodeId, curve: Curve }

// A bead moves one of the table's units in each tick, and takes up one unit of its thread. So this
// is both how long the trip takes and how many beads can wait.
pub fn Thread.length(self) -> Int { @curve.length.to_int_clamped(1, 20_000) }

pub type Bench {
  pub readonly nodes: Map<NodeId, Node>,
  pub readonly threads: Map<ThreadId, Thread> = Map(),
}
  claim @nodes.has(entry) and @nodes.has(exit)
  // No thread has a loose end.
  claim every _, thread in @threads { @nodes.has(thread.from) and @nodes.has(thread.to) }

// Whether each id that two benches both use means the same thing on each.
pub spec fn Bench.agrees_with(self, other: Bench) -> Bool {
  (every id, node in @nodes { not other.nodes.has(id) or other.nodes[id].kind == node.kind })
    and every id, thread in @threads {
      not other.threads.has(id) or identical(other.threads[id], thread)
    }
}

// Whether a bench has all that another had, and perhaps more.
pub spec fn Bench.keeps(self, before: Bench) -> Bool {
  (every id, node in before.nodes { @nodes.get(id)?.kind == node.kind })
    and every id, thread in before.threads { @threads.has(id) and identical(@threads[id], thread) }
}

// Only the entry and the exit, with nothing between them.
pub fn Bench.bare() -> Bench {
  var nodes = Map<NodeId, Node>()
  nodes[entry] = Node { kind: :junction, at: vec2(660, 400) }
  nodes[exit] = Node { kind: :exit, at: vec2(1215, 500) }
  Bench { nodes }
}

// ## Finding things

pub fn Bench.spool_ids(self) -> List<NodeId> {
  @nodes.keys().filter(id => @nodes[id].kind == :spool)
}

pub fn Bench.node_at(self, at: Vec2, slack: F32) -> NodeId? {
  @nearest(at, (_, node) => node.covers(at, slack))
}

pub fn Bench.nearest(self, at: Vec2, suits: fn(NodeId, Node) -> Bool) -> NodeId? {
  @nodes.keys().filter(id => suits(id, @nodes[id])).min_by(id => (@nodes[id].at - at).length())
}

// The clear part of the table runs down its middle, and is wider below the sweaters. At the
// top and the bottom, a spool may hang over the edge, but a ring has to be all in sight.
pub fn Bench.has_room(self, kind: Kind, at: Vec2) -> Bool {
  (left, right): (F32, F32) = if at.y > 630 + kind.radius { (455, 1385) } else { (575, 1272) }
  is_clear = left + kind.radius < at.x < right - kind.radius
  margin = Kind.junction.radius
  is_in_sight = margin < at.y - table_top_left.y < table_size.y - margin
  is_clear
    and is_in_sight
    and @nodes.size < max_nodes
    and not @nodes.any((_, node) => node.covers(at, kind.radius + 6))
}

pub fn Bench.thread_at(self, at: Vec2, slack: F32) -> ThreadId? {
  near = @threads.keys().filter(id => @threads[id].curve.distance_to(at) < slack)
  near.min_by(id => @threads[id].curve.distance_to(at))
}

// The junction that a new spool would be fed from.
pub fn Bench.feeder_for(self, at: Vec2) -> NodeId {
  @nearest(at, (_, node) => node.kind == :junction) else entry
}

// The places that are tried for a new spool, which cover the table's clear part 20 units apart.
fn spots() -> List<Vec2> {
  List.filled_by(48 * 44, k => vec2(F32(k % 48) * 20 + 450, F32(k / 48) * 20 + 70))
}

// Whether there's no room for another spool and its two threads.
pub fn Bench.is_full(self) -> Bool {
  @threads.size + 2 > max_threads or not spots().any(at => @has_room(:spool, at))
}

// The best spot for a new spool that's fed from a point, with space around it if there's any.
pub fn Bench.clearing_near(self, near: Vec2) -> Vec2? {
  claim (result is none) == @is_full()
  claim if result is some(at) { @has_room(:spool, at) }

  if @is_full() { return none }
  spots().filter(at => @has_room(:spool, at)).min_by(at => {
    is_tight = @node_at(at, Kind.spool.radius + 22) is not none
    (is_tight, ((at - near).length() - 190).abs() + F32(@strands_across(at)) * 220)
  })
}

// How many threads a spool would lie on. The loose end sweeps over the table above the entry.
fn Bench.strands_across(self, at: Vec2) -> Int {
  is_swept = at.x < @nodes[entry].at.x + 40 and at.y < @nodes[entry].at.y + 120
  Int(is_swept) * 3
    + @threads.count((_, thread) => thread.curve.distance_to(at) < Kind.spool.radius + 20)
}

// ## Building

pub fn Bench.add_node(edit self, kind: Kind, at: Vec2) -> NodeId? {
  claim @keeps(old self)

  if kind == :exit or not @has_room(kind, at) { return none }
  id = try List.filled_by(max_nodes, k => NodeId(k)).first_where(free => not @nodes.has(free))
  @nodes[id] = Node { kind, at }
  id
}

// Adds a spool with a thread in, and a thread out to the nearest junction that's closer to the
// exit.
pub fn Bench.add_spool(edit self, at: Vec2, from: NodeId) -> Bool {
  claim @keeps(old self)

  if @threads.size + 2 > max_threads { return false }
  id = @add_node(:spool, at) else return false
  goal = @nodes[exit].at
  remaining = (@nodes[from].at - goal).length()
  onward = @nearest(at, (_, node) => node.kind != :spool and (node.at - goal).length() < remaining)
  @join(from, id)
  @join(id, onward else exit)
  true
}

pub fn Bench.can_join(self, from: NodeId, to: NodeId) -> Bool {
  from != to
    and from != exit
    and @nodes.has(from)
    and @nodes.has(to)
    and @threads.size < max_threads
    and not @threads.any((_, thread) => thread.from == from and thread.to == to)
}

// Adds a thread that passes through the points of `by_way_of`, or else is a plain arc.
pub fn Bench.join(edit self, from: NodeId, to: NodeId, by_way_of: [Vec2] = []) -> ignorable Bool {
  claim @keeps(old self) and @threads.size == old @threads.size + Int(result)
  claim if result {
    any _, thread in @threads { thread.from == from and thread.to == to }
  }

  if not @can_join(from, to) { return false }
  id = List.filled_by(max_threads, k => ThreadId(k)).first_where(free => not @threads.has(free))
    else return false
  line = if by_way_of.is_empty() {
    @arc(from, to)
  } else {
    Curve.through([@nodes[from].at] + by_way_of + [@nodes[to].at])
  }

  @threads[id] = Thread { from, to, curve: line }
  true
}

// The gentlest arc that keeps clear of the other nodes, or failing that the one that's clearest.
pub fn Bench.arc(self, from: NodeId, to: NodeId) -> Curve {
  bows: [F32; _] = [0.2, -0.2, 0.4, -0.4, 0.65, -0.65]
  arcs = bows.map(bow => Curve.arc(@nodes[from].at, @nodes[to].at, bow))
  arcs.min_by(line => @overlap(line, from, to)) else panic("there are always some arcs")
}

fn Bench.overlap(self, line: Curve, from: NodeId, to: NodeId) -> F32 {
  var total: F32 = 0
  for id, node in @nodes {
    if id != from and id != to {
      total += max(node.kind.radius + 12 - line.distance_to(node.at), 0)
    }
  }

  middle = line.spot(0.5).at
  total
    + F32(@threads.count((_, thread) => (thread.curve.spot(0.5).at - middle).length() < 20)) * 30
}

// ## Taking apart

pub fn Bench.remove_thread(edit self, id: ThreadId) {
  claim (old self).keeps(self) and not @threads.has(id)

  _ = @threads.swap_remove(id)
}

// The node's threads go with it. The entry and the exit can't be removed.
pub fn Bench.remove_node(edit self, id: NodeId) -> Bool {
  claim (old self).keeps(self)
  claim result == (id != entry and id != exit and old @nodes.has(id))
  claim @nodes.has(id) == (id == entry or id == exit)

  if id == entry or id == exit { return false }
  @threads.retain((_, thread) => thread.from != id and thread.to != id)
  @nodes.swap_remove(id) is not none
}

// ## The bench to start with

// A line of junctions across the table, with spools that each lead back to it further on.
pub fn Bench.starter() -> Bench {
  var made = Bench.bare()
  first = made.place(:junction, vec2(835, 530))
  second = made.place(:junction, vec2(1030, 440))
  for (from, to) in [(entry, first), (first, second), (second, exit)] { made.join(from, to) }

  loops = [
    (entry, vec2(745, 170), first),
    (entry, vec2(700, 730), first),
    (first, vec2(950, 200), second),
    (second, vec2(1165, 215), exit),
    (second, vec2(1080, 730), exit),
  ]
  for (from, at, to) in loops {
    id = made.place(:spool, at)
    made.join(from, id)
    made.join(id, to)
  }

  made
}

fn Bench.place(edit self, kind: Kind, at: Vec2) -> NodeId {
  @add_node(kind, at) else panic("the starter's nodes are well apart")
}
