import ./routes
import ./testing/machines { simple_bench, stripes }

// Which of three spools is chosen for a bead of gold. They hold some stripes, and the nearest is
// first.
fn spool_for_gold(held: [List<(Yarn, Size)>], wanted: [Yarn]) -> Int? {
  posts = routes.signposts(simple_bench(3))
  ways = posts[bench.entry].to_spools
  ids = ways.map(way => way.to)
  var spools = List.filled(bench.max_nodes, Spool())
  for k, runs in held {
    for color in stripes(runs) { expect spools[ids[k]].wind(color) }
  }

  var open = Orders(), chooser = Holding()
  open.look_ahead(wanted, 0)
  chooser.survey(ids, spools, posts, open)
  chooser.choose(:gold, ways, spools, _ => true)
}

test "a spare stitch goes to the fullest spool of its color that has room, or else the nearest empty one" {
  expect spool_for_gold([[], [(:gold, 5)], [(:gold, 9)]], []) == 2
  expect spool_for_gold([[], [(:gold, 5)], [(:gold, 2500)]], []) == 1
  expect spool_for_gold([[(:sky, 5)], [], []], []) == 1
}

test "it only buries a color when the needles lack one, and has nowhere better to go" {
  expect spool_for_gold([[(:sky, 5)], [(:sky, 5)], [(:moss, 5)]], [:sky]) is none
  expect spool_for_gold([[(:sky, 5)], [(:sky, 5)], [(:moss, 5)]], [:cream]) == 0
  expect spool_for_gold([[(:sky, 5)], [(:sky, 5)], []], [:cream]) == 2
}

test "it never buries a color that's ordered, or adds a third layer" {
  expect spool_for_gold([[(:sky, 5)], [(:sky, 5), (:moss, 5)], [(:moss, 5)]], [:cream, :sky]) == 2
}
