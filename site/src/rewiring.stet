// What the machine does when the bench changes under its beads.
part of machine

// The stitches on whatever the new bench lacks go back on the old sweater. An id is taken to mean
// the same thing on both benches, so don't remove and add in one change.
pub fn Machine.set_bench(edit self, take network: Bench) {
  proved require @bench.agrees_with(network)
  claim identical(@bench, old network)
  claim @has_fresh_trails() and not @is_stalled() and @waited() == 0

  @clear_lost_spools(network)
  @clear_lost_threads(network)
  @recall_lost_bookings(network)
  (@posts, @spool_ids) = (routes.signposts(network), network.spool_ids())
  @bench = network
  @renew_promises()
  @edits += 1
  @begin_wait()
}

fn Machine.clear_lost_spools(edit self, network: Bench) {
  claim every id in 0..bench.max_nodes {
    @stock.spools[id].stitches.is_empty() or network.nodes.has(id)
  }

  for id in 0..bench.max_nodes {
    invariant every done in 0..id {
      @stock.spools[done].stitches.is_empty() or network.nodes.has(done)
    }

    if network.nodes.has(id) { continue }
    spec before = @stock.spools
    while @stock.unwind(id, loose_end, Trip { arrives: @now }) {
      invariant every done in 0..id { @stock.spools[done].stitches == before[done].stitches }

      @stock.put_back(loose_end)
    }
  }
}

fn Machine.clear_lost_threads(edit self, network: Bench) {
  claim every id in 0..bench.max_threads { @stock.lanes[id].is_empty() or network.threads.has(id) }
  claim @stock.spools == old @stock.spools

  for id in 0..bench.max_threads {
    invariant every done in 0..id { @stock.lanes[done].is_empty() or network.threads.has(done) }

    if network.threads.has(id) { continue }
    spec before = @stock.lanes
    while @stock.put_back(id) {
      invariant every done in 0..id { @stock.lanes[done].size == before[done].size }
    }
  }
}

fn Machine.recall_lost_bookings(edit self, network: Bench) {
  proved require @bench.agrees_with(network)
  claim every lane in loose_end + 1..lane_count {
    every bead in @stock.lanes[lane] { bead.trip.leads_to_exit(network) }
  }

  claim @stock.spools == old @stock.spools
  claim every id in 0..bench.max_threads { @stock.lanes[id].size == old @stock.lanes[id].size }

  for place in reverse @stock.knitted.size..@orders.end {
    invariant every done in place..@stock.knitted.size + orders.horizon {
      is_booked_on(@stock.lanes, done, network)
    }

    booking = @stock.lanes[lane_for(place)].first()?.trip.booking else continue
    if booking.route.legs.all(leg => network.threads.has(leg.thread)) {
      proof routes.outlasts_a_change(booking.route.value, @bench, network)
      continue
    }

    @orders.reopen(@stock.pattern[place], place)
    @stock.put_back(lane_for(place))
  }

  prove every lane in loose_end + 1..lane_count {
    every bead in @stock.lanes[lane] { bead.trip.leads_to_exit(network) }
  } by {
    prove is_booked_on(@stock.lanes, place_of(lane, @stock.knitted.size), network)
  }
}

spec fn is_booked_on(lanes: [List<Bead<Trip>>], place: Int, network: Bench) -> Bool {
  require lanes.size == lane_count

  every bead in lanes[lane_for(place)] { bead.trip.leads_to_exit(network) }
}

// Each lane for a wanted bead belongs to one of the places that the needles will reach next.
spec fn place_of(lane: Int, knitted: Size) -> Int {
  opaque

  require loose_end < lane < lane_count
  claim knitted <= result < knitted + orders.horizon and lane_for(result) == lane

  knitted + (lane - loose_end - 1 - knitted).floor_mod(orders.horizon)
}

fn Machine.renew_promises(edit self) {
  @holding = Holding()
  for id, thread in @bench.threads {
    if not @spool_ids.has(thread.to) { continue }
    for bead in @stock.lanes[id] { @holding.promise(thread.to, bead.color) }
  }
}
