// Chooses a spool for each stitch that isn't wanted yet, and a spool to dig into for one that is.
import ./bench { NodeId }
import ./orders { Orders }
import ./routes { Leg, Route, Signpost }
import ./spool { Spool }
import ./yarn { Yarn }

must only panic explicitly

// The beads that are on a thread into a spool, and the color of the last of them.
data Intake { count: Size = 0, color: Yarn = :indigo }

// `missing` is the color that's wanted soonest of those that no spool has on top, and `digging` is
// the spool where it's least deeply buried. `nearest` has each color's distance from the exit, on
// the closest spool that has it on top.
pub type Holding {
  intakes: List<Intake>,
  nearest: [Int?; yarn.color_count] = [none; yarn.color_count],
  is_ordered: [Bool; yarn.color_count] = [false; yarn.color_count],
  missing: Yarn? = none,
  pub readonly digging: NodeId? = none,
}
  claim @intakes.size == bench.max_nodes

pub fn Holding.new() -> Holding { Holding { intakes: List.filled(bench.max_nodes, Intake {}) } }

// A spool's room is promised when a bead starts down the last thread, so it never arrives to find
// the spool full.
pub fn Holding.promise(edit self, id: NodeId, color: Yarn) {
  @intakes[id].count += 1
  @intakes[id].color = color
}

pub fn Holding.receive(edit self, id: NodeId) {
  @intakes[id].count = Size.of(@intakes[id].count - 1) else panic("its room was promised")
}

// The color that a spool will have on top when its beads have arrived.
fn Holding.label(self, id: NodeId, spools: [Spool]) -> Yarn? {
  require id < spools.size

  if @intakes[id].count > 0 { @intakes[id].color } else { spools[id].stitches.last() }
}

fn Holding.load(self, id: NodeId, spools: [Spool]) -> Int {
  require id < spools.size

  spools[id].stitches.size + @intakes[id].count
}

// ## Taking stock

// Works out what the spools can offer the needles in this tick. `ids` are the spools in use.
pub fn Holding.survey(edit self, ids: [NodeId], spools: [Spool], posts: [Signpost], open: Orders) {
  proved require spools.size == bench.max_nodes and posts.size == bench.max_nodes
  claim every color: Yarn {
    every distance: Int {
      @is_offered_within(color, distance)
        == ids.any(id => offers_within(spools[id], posts[id], color, distance))
    }
  }

  var is_offered = [false; yarn.color_count]
  @nearest = [none; yarn.color_count]
  for at, id in ids {
    invariant every color: Yarn {
      every distance: Int {
        @is_offered_within(color, distance)
          == ids[..at].any(done => offers_within(spools[done], posts[done], color, distance))
      }
    }

    route = posts[id].to_exit else continue
    if @label(id, spools) is some(color) { is_offered[Int(color)] = true }
    top = spools[id].stitches.last() else continue
    is_offered[Int(top)] = true
    @nearest[Int(top)] = min(@nearest[Int(top)] else route.length, route.length)
  }

  for color in Yarn.all { @is_ordered[Int(color)] = open.first(color) is not none }
  lacking = Yarn.all.filter(color => @is_ordered[Int(color)] and not is_offered[Int(color)])
  was_missing = replace(edit @missing, lacking.min_by(color => open.first(color) else 0))
  if @missing != was_missing or @digging is none { @choose_dig(ids, spools, posts) }
}

// Whether a spool has a color on top, and a way to the exit that's shorter than a distance.
spec fn offers_within(held: Spool, post: Signpost, color: Yarn, distance: Int) -> Bool {
  held.stitches.last() == color and post.to_exit is some(route) and route.length < distance
}

fn Holding.choose_dig(edit self, ids: [NodeId], spools: [Spool], posts: [Signpost]) {
  proved require spools.size == bench.max_nodes and posts.size == bench.max_nodes

  @digging = none
  color = @missing else return
  @digging = ids
    .filter(id => spools[id].holds(color) and posts[id].to_exit is not none)
    .min_by(id => spools[id].depth_of(color))
}

pub fn Holding.is_offered_within(self, color: Yarn, distance: Int) -> Bool {
  @nearest[Int(color)] is some(closest) and closest < distance
}

// ## Choosing a spool

// Whether a spool can take a color without burying another.
pub fn Holding.suits(self, id: NodeId, color: Yarn, spools: [Spool]) -> Bool {
  require id < spools.size

  @has_room(id, spools) and (@label(id, spools) else color) == color
}

fn Holding.has_room(self, id: NodeId, spools: [Spool]) -> Bool {
  require id < spools.size

  @load(id, spools) < spool.capacity and @digging != id
}

// A color that the needles have no order for can be buried, but only under one other. More layers
// would take too much digging.
fn Holding.can_bury(self, id: NodeId, spools: [Spool]) -> Bool {
  require id < spools.size

  top = spools[id].stitches.last() else return false
  @label(id, spools) == top and not spools[id].is_mixed() and not @is_ordered[Int(top)]
}

// The best of some routes for a spare stitch. It goes to the fullest spool of its own color, which
// leaves the others free, or else to the nearest empty one. It only buries another color when the
// needles lack one, since then it has to get out of the way.
pub fn Holding.choose(
  self,
  color: Yarn,
  ways: [Route],
  spools: [Spool],
  is_open: fn(Leg) -> Bool,
) -> Int? {
  proved require spools.size == bench.max_nodes and ways.all(way => not way.legs.is_empty())
  claim if result is some(k) { 0 <= k < ways.size and is_open(ways[k].legs[0]) }

  var best: Int? = none, best_score = -1
  for k, route in ways {
    if not @has_room(route.to, spools) or not is_open(route.legs[0]) { continue }
    score = if @suits(route.to, color, spools) {
      1 + @load(route.to, spools)
    } else if @missing is not none and @can_bury(route.to, spools) {
      0
    } else {
      continue
    }

    if score > best_score { (best, best_score) = (k, score) }
  }

  best
}
