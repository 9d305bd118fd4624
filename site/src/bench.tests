test "a node needs a clear piece of table" {
  var made = Bench.bare()
  expect made.add_node(:spool, vec2(300, 300)) is none
  expect made.add_node(:spool, vec2(1500, 300)) is none
  expect made.add_node(:spool, vec2(900, 700)) == 2
  expect made.add_node(:junction, vec2(950, 700)) is none
}

test "a thread can't repeat another, loop back to its start or leave the exit" {
  var made = Bench.bare()
  expect made.join(entry, exit)
  expect not made.join(entry, exit) and not made.join(entry, entry) and not made.join(exit, entry)
}
