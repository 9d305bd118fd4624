import shading { vec2 }

test "the entry of the starter reaches every spool, and every spool reaches the exit" {
  posts = signposts(Bench.starter())
  expect posts[bench.entry].to_spools.size == 5
  expect posts[bench.entry].to_spools.all(route => posts[route.to].to_exit is not none)
}

test "a route doesn't pass through a spool, or run backward along a thread" {
  var network = Bench.bare()
  middle = network.add_node(:spool, vec2(900, 400)) else panic("there's room")
  expect network.join(bench.entry, middle) and network.join(middle, bench.exit)
  expect signposts(network)[bench.entry].to_exit is none
  expect signposts(network)[bench.exit].to_spools.is_empty()
}

test "a shortcut is taken if it's shorter, and a detour isn't" {
  var direct = Bench.starter(), detour = Bench.starter()
  expect direct.join(bench.entry, bench.exit, [vec2(900, 445)])
  expect detour.join(bench.entry, bench.exit, [vec2(900, 900)])
  expect signposts(direct)[bench.entry].to_exit?.legs.size == 1
  expect signposts(detour)[bench.entry].to_exit?.legs.size == 3
}

type Pick = Int where 0 <= it < 9

// The starter's nine nodes, with any threads between them.
fn rewired(pairs: [(Pick, Pick)]) -> Bench {
  var network = Bench.starter()
  for id in network.threads.keys() { network.remove_thread(id) }
  for (from, to) in pairs { network.join(from, to) }
  network
}

// Tries every thread again and again, which is slow but plainly right.
fn distances_from(network: Bench, start: NodeId) -> Map<NodeId, Int> {
  var best = Map<NodeId, Int>()
  best[start] = 0
  for _ in 0..network.nodes.size {
    for _, thread in network.threads {
      if thread.from != start and network.nodes[thread.from].kind != :junction { continue }
      through = (best.get(thread.from) else continue) + thread.length()
      best[thread.to] = min(best.get(thread.to) else through, through)
    }
  }

  _ = best.swap_remove(start)
  best
}

test "a signpost has the shortest way to all that can be reached, with the nearest spool first" (
  pairs: [(Pick, Pick); 24],
) {
  network = rewired(pairs)
  posts = signposts(network)
  for id, _ in network.nodes {
    (post, best) = (posts[id], distances_from(network, id))
    expect post.to_exit?.length == best.get(bench.exit)
    expect post.to_spools.map(way => way.length)
      == network.spool_ids().filter_map(spool => best.get(spool)).sorted()
    expect post.to_spools.all(way => best.get(way.to) == way.length)
  }
}
