// The shortest ways along a bench's threads. A route passes through junctions, and never through a
// spool.
import ./bench { Bench, NodeId, ThreadId }

// One thread of a route, and its length.
pub data Leg { thread: ThreadId, length: Size }

pub data Route { from: NodeId, to: NodeId, legs: List<Leg>, length: Size }

// Whether a route's threads are all on a bench, and each begins at the junction where the one
// before it ends.
pub spec fn Route.is_on(self, network: Bench) -> Bool {
  opaque

  claim if result {
    @legs.size > 0
      and network.threads.get(@legs[0].thread) is some(first)
      and first.from == @from
      and first.length() == @legs[0].length
  }

  @legs.size > 0 and @length == @legs.sum(leg => leg.length) and every k, leg in @legs {
    network.threads.get(leg.thread) is some(thread)
      and leg.length == thread.length()
      and (k > 0 or thread.from == @from)
      and if k == @legs.size - 1 {
        thread.to == @to
      } else {
        network.nodes.get(thread.to)?.kind == :junction
          and network.threads.get(@legs[k + 1].thread)?.from == thread.to
      }
  }
}

// A change to the bench that leaves a route's threads alone leaves the route whole.
pub proof fn outlasts_a_change(route: Route, before: Bench, after: Bench) {
  require route.is_on(before), before.agrees_with(after)
  require route.legs.all(leg => after.threads.has(leg.thread))
  claim route.is_on(after)
}

// Where a stitch can go from one node. The nearest spool is first. Each bead that sets off for the
// needles keeps its route, so that's shared.
pub data Signpost { to_exit: Frozen<Route>? = none, to_spools: List<Route> = [] }

// Whether all of a signpost's routes can be taken from a node, and end where it says. It only
// lacks one to the exit if there is none.
pub spec fn Signpost.is_true(self, network: Bench, node: Int) -> Bool {
  (if @to_exit is some(way) {
    way.value.is_on(network) and way.from == node and way.to == bench.exit
  } else {
    not has_a_way_out(network, node)
  })
    and every way in @to_spools {
      way.is_on(network) and way.from == node and network.nodes.get(way.to)?.kind == :spool
    }
}

// Whether the threads lead from a node to the exit, by any route at all.
pub spec fn has_a_way_out(network: Bench, node: Int) -> Bool {
  opaque

  node != bench.exit and any way: Route {
    way.is_on(network) and way.from == node and way.to == bench.exit
  }
}

// A signpost for each node's id.
pub fn signposts(network: Bench) -> List<Signpost> {
  claim result.size == bench.max_nodes
  claim every id, post in result { post.is_true(network, id) }

  List.filled_by(bench.max_nodes, id => signpost(network, NodeId(id)))
}

fn signpost(network: Bench, node: NodeId) -> Signpost {
  claim result.is_true(network, node)

  found = routes_from(network, node)
  prove every way: Route {
    if way.is_on(network) and way.from == node { reaches(found, node, way.to) }
  } by {
    no_route_is_missed(network, found, way, way.legs.size - 1)
  }

  Signpost {
    to_exit: if found.first_where(route => route.to == bench.exit) is some(way) {
      Frozen.of(way)
    } else {
      none
    },
    to_spools: found.filter(route => network.nodes[route.to].kind == :spool),
  }
}

// Dijkstra's search, which finds the nodes in order of distance.
pub fn routes_from(network: Bench, start: NodeId) -> List<Route> {
  claim every route in result { route.is_on(network) and route.from == start }
  claim is_complete(network, result, start)

  var found = List<Route>()
  var frontier: List<Route> = [Route { from: start, to: start, legs: [], length: 0 }]
  spec staying = frontier[0]
  while frontier.pop() is some(route) {
    invariant every known in found[min(1, found.size)..] {
      known.is_on(network) and known.from == start
    }

    invariant if found.is_empty() {
      frontier == [staying]
    } else {
      every next in frontier {
        next.is_on(network) and next.from == start and next.to != start
      }
    }

    invariant found.is_empty() or found[0] == staying
    invariant every _, thread in network.threads {
      if leads_to(found, thread.from) and can_leave(network, start, thread.from) {
        leads_to(found, thread.to) or leads_to(frontier, thread.to)
      }
    }

    frontier.retain(other => other.to != route.to)
    found.push(route)
    if route.to != start and network.nodes[route.to].kind != :junction { continue }

    for id, thread in network.threads {
      invariant every next in frontier {
        next.is_on(network) and next.from == start and next.to != start
      }

      invariant every other, strand in network.threads {
        if leads_to(found, strand.from)
            and can_leave(network, start, strand.from)
            and not (strand.from == route.to and _rest.has(other)) {
          leads_to(found, strand.to) or leads_to(frontier, strand.to)
        }
      }

      if thread.from != route.to or found.any(known => known.to == thread.to) { continue }
      frontier.push(route.onward(network, id))
    }

    frontier.sort_by(other => -other.length)
  }

  found[1..]
}

spec fn leads_to(ways: [Route], node: NodeId) -> Bool { ways.any(way => way.to == node) }

spec fn reaches(ways: [Route], start: NodeId, node: NodeId) -> Bool {
  node == start or leads_to(ways, node)
}

spec fn can_leave(network: Bench, start: NodeId, node: NodeId) -> Bool {
  node == start or network.nodes.get(node)?.kind == :junction
}

// Whether no thread leads on from what some routes reach to anything that they don't.
spec fn is_complete(network: Bench, ways: [Route], start: NodeId) -> Bool {
  every _, thread in network.threads {
    if reaches(ways, start, thread.from) and can_leave(network, start, thread.from) {
      reaches(ways, start, thread.to)
    }
  }
}

proof fn no_route_is_missed(network: Bench, found: [Route], way: Route, leg: Int) {
  require way.is_on(network), is_complete(network, found, way.from), 0 <= leg < way.legs.size
  claim network.threads.get(way.legs[leg].thread) is some(thread)
    and reaches(found, way.from, thread.to)

  if leg > 0 { no_route_is_missed(network, found, way, leg - 1) }
}

fn Route.onward(self, network: Bench, id: ThreadId) -> Route {
  proved require network.threads.get(id)?.from == @to
  proved require if @legs.is_empty() {
    @from == @to and @length == 0
  } else {
    @is_on(network) and network.nodes.get(@to)?.kind == :junction
  }

  claim result.is_on(network) and result.from == @from and result.to == network.threads[id].to

  thread = network.threads[id]
  leg = Leg { thread: id, length: thread.length() }
  Route { from: @from, to: thread.to, legs: @legs + [leg], length: @length + leg.length }
}
