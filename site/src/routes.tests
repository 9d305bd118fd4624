import shading { vec2 }

test "the entry of the starter reaches every spool, and every spool reaches the exit" {
  posts = signposts(Bench.starter())
  expect posts[bench.entry].to_spools.size == 5
  expect posts[bench.entry].to_spools.all(route => posts[route.to].to_exit is not none)
}

test "a route doesn't pass through a spool, or run backward along a thread" {
  var network = Bench.bare()
  middle = network.add_node(:spool, vec2(900, 400)) else panic("there's room")
  expect network.join(bench.entry, middle) and network.join(middle, bench.exit)
  expect signposts(network)[bench.entry].to_exit is none
  expect signposts(network)[bench.exit].to_spools.is_empty()
}

test "a shortcut is taken if it's shorter, and a detour isn't" {
  var direct = Bench.starter(), detour = Bench.starter()
  expect direct.join(bench.entry, bench.exit, [vec2(900, 445)])
  expect detour.join(bench.entry, bench.exit, [vec2(900, 900)])
  expect signposts(direct)[bench.entry].to_exit?.legs.size == 1
  expect signposts(detour)[bench.entry].to_exit?.legs.size == 3
}
