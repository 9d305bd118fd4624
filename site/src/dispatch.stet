// Where a junction or a spool sends the stitch that it has.
part of machine

// The threads that a lane's first bead has taken in this wait.
fn Machine.threads_taken(self, lane: Size) -> List<ThreadId> {
  proved require lane < lane_count and not @stock.lanes[lane].is_empty()
  claim every thread: ThreadId {
    result.has(thread) == @stock.lanes[lane][0].trip.has_taken(thread, @wait_number)
  }

  trail = @stock.lanes[lane][0].trip.trail
  if trail.wait_number == @wait_number { trail.threads } else { [] }
}

// Where a stitch sets off from: the front of a lane, or the top of a spool.
type Source = lane(Size) | spool(NodeId)

spec fn Source.color_in(self, stock: Stock<Trip>) -> Yarn? {
  match self {
    :lane(lane) => stock.lanes.get(lane)?.first()?.color
    :spool(id) => stock.spools.get(id)?.stitches.last()
  }
}

// Whether a source's next stitch is a spare one of a color, and is at a node.
spec fn Machine.offers(self, source: Source, node: NodeId, color: Yarn) -> Bool {
  source.color_in(@stock) == color and match source {
    :lane(lane) => @leads_to(lane, node)
    :spool(id) => id == node
  }
}

// Whether a lane of spare beads ends at a node.
spec fn Machine.leads_to(self, lane: Size, node: NodeId) -> Bool {
  if lane < loose_end {
    @bench.threads.get(lane)?.to == node
  } else {
    lane == loose_end and node == bench.entry
  }
}

fn send(edit stock: Stock<Trip>, source: Source, to: Size, take trip: Trip) {
  spec color = source.color_in(old stock)
  proved require source.color_in(stock) is not none and to < stock.lanes.size
  claim stock.lanes.size == old stock.lanes.size and stock.spools.size == old stock.spools.size
  claim every id, lane in old stock.lanes {
    rest = if source == :lane(id) { lane[1..] } else { lane[..] }
    identical(
      stock.lanes[id][..],
      if id == to and color is some(sent) {
        rest + [Bead { color: sent, trip: old trip }]
      } else {
        rest
      },
    )
  }

  claim every id, held in old stock.spools {
    stock.spools[id].stitches
      == held.stitches[..held.stitches.size - Int(source is :spool(from) and from == id)]
  }

  claim every wait_number: Int {
    moves_in(stock, wait_number)
      == moves_in(old stock, wait_number)
        - source.moves_left(old stock, wait_number)
        + (old trip).moves_left(wait_number)
  }

  match source {
    :lane(lane) => stock.pass(lane, to, trip)
    :spool(id) => stock.unwind(id, to, trip)
  }
}

// Whether a stitch at a node is wanted soon at a place: it has a way to the needles, the place is
// open for its color, and its turn there would come by about the time that it arrived. A place
// that it would be late for is left to a nearer spool, if one has the color.
spec fn Machine.wants_soon(self, node: NodeId, color: Yarn, place: Int) -> Bool {
  @posts[node].to_exit is some(route)
    and is_open_for(@stock, @stock.knitted.size + orders.horizon, color, place)
    and @stock.has_begun
    and place - @stock.knitted.size <= route.length + lead_length + slack
    and (place - @stock.knitted.size >= route.length + lead_length
      or not @holding.is_offered_within(color, route.length))
}

// Whether the stitch at a node has set off for the needles if it was wanted soon, and none has if
// it wasn't.
spec fn Machine.has_dispatched(self, before: Machine, node: NodeId, color: Yarn) -> Bool {
  if any place: Int { before.wants_soon(node, color, place) } {
    any place: Int {
      before.wants_soon(node, color, place) and @is_coming_from(node, place)
    }
  } else {
    every lane in loose_end + 1..lane_count {
      @stock.lanes[lane].size == before.stock.lanes[lane].size
    }
  }
}

spec fn Machine.is_coming_from(self, node: NodeId, place: Int) -> Bool {
  @stock.lanes[lane_for(place)].first()?.trip.booking?.route.from == node
}

// Whether the only threads that have gained a bead are ones that start at a node.
spec fn Machine.has_only_left(self, before: Machine, node: NodeId) -> Bool {
  every id in 0..bench.max_threads {
    @stock.lanes[id].size <= before.stock.lanes[id].size or @bench.threads.get(id)?.from == node
  }
}

// A spool winds on the bead that has reached it. A junction sends it toward the needles if it'll be
// wanted soon, or else toward a spool. If neither will have it, it waits.
fn Machine.serve(edit self, lane: Size, node: NodeId) {
  proved require @leads_to(lane, node)
  claim if (old self).arrived(lane) is some(color) {
    @bench.nodes[node].kind == :spool or @has_dispatched(old self, node, color)
  } else {
    identical(self, old self)
  }

  claim @has_only_left(old self, node) and @has_settled_since(old self)
  claim every id, held in old @stock.spools {
    id == node or @stock.spools[id].stitches == held.stitches
  }

  color = @arrived(lane) else return
  if @bench.nodes[node].kind == :spool {
    if @would_bury_next_stitch(node, color) { return }
    if not @stock.wind(lane, node) { return }
    @holding.receive(node)
    @keep_busy(0)
  } else if not @book(:lane(lane), node, color) {
    @shelve(:lane(lane), node, color, @threads_taken(lane))
  }
}

// The stitch that the needles are waiting for gets off a spool before another color goes on, which
// takes one tick. Otherwise the beads that were dug off it could come round and cover it each time.
fn Machine.would_bury_next_stitch(self, id: NodeId, color: Yarn) -> Bool {
  top = @stock.spools[id].stitches.last() else return false
  top != color and @orders.first(top) == @stock.knitted.size and @posts[id].to_exit is not none
}

// A spool lets go of its newest stitch if that's wanted soon, or is on top of one that is.
fn Machine.release(edit self, id: NodeId) {
  claim if (old @stock.spools)[id].stitches.last() is some(color) {
    @has_dispatched(old self, id, color)
  }

  claim @has_only_left(old self, id) and @has_settled_since(old self)

  color = @stock.spools[id].stitches.last() else return
  if not @book(:spool(id), id, color) and @holding.digging == id and @digs < max_digs {
    @shelve(:spool(id), id, color, [])
  }
}

// Sends a stitch that's at a node to a place in the pattern, if there's one for it.
fn Machine.book(edit self, source: Source, node: NodeId, color: Yarn) -> Bool {
  proved require @offers(source, node, color)
  claim result or identical(self, old self)
  claim @has_settled_since(old self)
  claim result == any place: Int { (old self).wants_soon(node, color, place) }
  claim @has_dispatched(old self, node, color)
  claim every id in 0..bench.max_threads { @stock.lanes[id].size <= old @stock.lanes[id].size }

  route = @posts[node].to_exit else return false
  (distance, knitted) = (route.length + lead_length, @stock.knitted.size)

  // A place that this stitch would be late for is left to a nearer spool, if one has the color.
  from = if @holding.is_offered_within(color, route.length) { knitted + distance } else { 0 }
  place = @orders.fill(color, from, knitted + distance + slack) else return false
  booking = Booking { route, head_start: max(place - knitted, distance) }
  send(edit @stock, source, lane_for(place), Trip { arrives: @now + distance, booking })

  // This can't call `keep_busy`, since the machine's claims don't hold until it's done.
  @busy_until = max(@busy_until, @now + distance)
  prove (old self).wants_soon(node, color, place) and @is_coming_from(node, place)
  true
}

// Sends a spare stitch down the first thread toward a spool, if there's one for it. Each junction
// chooses afresh, so a stitch could go round for ever if it were allowed down a thread that it has
// `taken` already.
fn Machine.shelve(edit self, source: Source, node: NodeId, color: Yarn, taken: [ThreadId]) {
  proved require @offers(source, node, color)
  proved require match source {
    :lane(lane) => every thread: ThreadId {
      taken.has(thread) == @stock.lanes[lane][0].trip.has_taken(thread, @wait_number)
    }
    :spool(_) => @digs < max_digs
  }

  claim @has_only_left(old self, node) and @has_settled_since(old self)
  claim every thread in taken { @stock.lanes[thread].size <= old @stock.lanes[thread].size }
  claim every lane in loose_end + 1..lane_count {
    @stock.lanes[lane].size == old @stock.lanes[lane].size
  }

  ways = @posts[node].to_spools
  best =
    @holding.choose(color, ways, @stock.spools, leg => @is_open(leg) and not taken.has(leg.thread))
  route = ways[best else return]
  if route.legs.size == 1 { @holding.promise(route.to, color) }
  leg = route.legs[0]
  prove route.is_on(@bench) and route.from == node
  trip = @spare_trip(leg.length, taken + [leg.thread])
  proof a_thread_costs_a_move(source.trip_in(@stock), trip, leg.thread, @wait_number)
  send(edit @stock, source, leg.thread, trip)
  if source is :spool(_) { @digs += 1 }
}

fn Machine.is_open(self, leg: Leg) -> Bool { @stock.lanes[leg.thread].size < leg.length + crowding }
