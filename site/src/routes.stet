// The shortest ways along a bench's threads. A route passes through junctions, and never through a
// spool.
import ./bench { Bench, NodeId, ThreadId }

// One thread of a route, and its length.
pub data Leg { thread: ThreadId, length: Int }

pub data Route { from: NodeId, to: NodeId, legs: List<Leg>, length: Int }

// Whether a route's threads are all on a bench, and each begins at the junction where the one
// before it ends.
pub spec fn Route.is_on(self, network: Bench) -> Bool {
  opaque

  claim if result {
    @legs.size > 0 and network.threads.get(@legs[0].thread)?.from == @from and @length >= 0
  }

  @legs.size > 0 and @length == @legs.sum(leg => leg.length) and every k, leg in @legs {
    network.threads.get(leg.thread) is some(thread)
      and leg.length == thread.length()
      and (k > 0 or thread.from == @from)
      and if k == @legs.size - 1 {
        thread.to == @to
      } else {
        network.nodes.get(thread.to)?.kind == :junction
          and network.threads.get(@legs[k + 1].thread)?.from == thread.to
      }
  }
}

// A change to the bench that leaves a route's threads alone leaves the route whole.
pub proof fn outlasts_a_change(route: Route, before: Bench, after: Bench) {
  require route.is_on(before), before.agrees_with(after)
  require route.legs.all(leg => after.threads.has(leg.thread))
  claim route.is_on(after)
}

// Where a stitch can go from one node. The nearest spool is first. Each bead that sets off for the
// needles keeps its route, so that's shared.
pub data Signpost { to_exit: Frozen<Route>? = none, to_spools: List<Route> = [] }

// Whether all of a signpost's routes can be taken from a node, and end where it says.
pub spec fn Signpost.is_true(self, network: Bench, node: Int) -> Bool {
  (if @to_exit is some(way) {
    way.value.is_on(network) and way.from == node and way.to == bench.exit
  })
    and every way in @to_spools {
      way.is_on(network) and way.from == node and network.nodes.get(way.to)?.kind == :spool
    }
}

// A signpost for each node's id.
pub fn signposts(network: Bench) -> List<Signpost> {
  claim result.size == bench.max_nodes
  claim every id, post in result { post.is_true(network, id) }

  List.filled_by(bench.max_nodes, id => signpost(network, NodeId(id)))
}

fn signpost(network: Bench, node: NodeId) -> Signpost {
  claim result.is_true(network, node)

  found = routes_from(network, node)
  Signpost {
    to_exit: if found.first_where(route => route.to == bench.exit) is some(way) {
      Frozen.of(way)
    } else {
      none
    },
    to_spools: found.filter(route => network.nodes[route.to].kind == :spool),
  }
}

// Dijkstra's search, which finds the nodes in order of distance.
pub fn routes_from(network: Bench, start: NodeId) -> List<Route> {
  claim every route in result { route.is_on(network) and route.from == start }

  var found = List<Route>()
  var frontier: List<Route> = [Route { from: start, to: start, legs: [], length: 0 }]
  spec staying = frontier[0]
  while frontier.pop() is some(route) {
    invariant every known in found[min(1, found.size)..] {
      known.is_on(network) and known.from == start
    }

    invariant if found.is_empty() {
      frontier == [staying]
    } else {
      every next in frontier {
        next.is_on(network) and next.from == start and next.to != start
      }
    }

    invariant found.is_empty() or found[0] == staying

    frontier.retain(other => other.to != route.to)
    found.push(route)
    if route.to != start and network.nodes[route.to].kind != :junction { continue }

    for id, thread in network.threads {
      invariant every next in frontier {
        next.is_on(network) and next.from == start and next.to != start
      }

      if thread.from != route.to or found.any(known => known.to == thread.to) { continue }
      frontier.push(route.onward(network, id))
    }

    frontier.sort_by(other => -other.length)
  }

  found[1..]
}

fn Route.onward(self, network: Bench, id: ThreadId) -> Route {
  proved require network.threads.get(id)?.from == @to
  proved require if @legs.is_empty() {
    @from == @to and @length == 0
  } else {
    @is_on(network) and network.nodes.get(@to)?.kind == :junction
  }

  claim result.is_on(network) and result.from == @from and result.to == network.threads[id].to

  thread = network.threads[id]
  leg = Leg { thread: id, length: thread.length() }
  Route { from: @from, to: thread.to, legs: @legs + [leg], length: @length + leg.length }
}
