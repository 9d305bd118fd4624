// The shortest ways along a bench's threads. A route passes through junctions, and never through a
// spool.
import ./bench { Bench, NodeId, ThreadId }

// One thread of a route, and its length.
pub data Leg { thread: ThreadId, length: Int }

pub data Route { to: NodeId, legs: List<Leg>, length: Int }

// Where a stitch can go from one node. The nearest spool is first. Each bead that sets off for the
// needles keeps its route, so that's shared.
pub data Signpost { to_exit: Frozen<Route>? = none, to_spools: List<Route> = [] }

// A signpost for each node's id.
pub fn signposts(network: Bench) -> List<Signpost> {
  List.filled_by(bench.max_nodes, id => {
    found = routes_from(network, NodeId(id))
    Signpost {
      to_exit: if found.first_where(route => route.to == bench.exit) is some(way) {
        Frozen.of(way)
      } else {
        none
      },
      to_spools: found.filter(route => network.nodes[route.to].kind == :spool),
    }
  })
}

// Dijkstra's search, which finds the nodes in order of distance.
pub fn routes_from(network: Bench, start: NodeId) -> List<Route> {
  var found = List<Route>(), frontier: List<Route> = [Route { to: start, legs: [], length: 0 }]
  while frontier.pop() is some(route) {
    frontier.retain(other => other.to != route.to)
    found.push(route)
    if route.to != start and network.nodes[route.to].kind != :junction { continue }

    for id, thread in network.threads {
      if thread.from != route.to or found.any(known => known.to == thread.to) { continue }
      leg = Leg { thread: id, length: thread.length() }
      frontier.push(Route {
        to: thread.to,
        legs: route.legs + [leg],
        length: route.length + leg.length,
      })
    }

    frontier.sort_by(other => -other.length)
  }

  found[1..]
}
