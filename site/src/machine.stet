// Moves the stitches across the bench, one tick at a time. In a tick, a bead moves one unit along
// its thread, the sweater can give up a stitch, and the needles can knit one.
import ./bench { Bench, NodeId, Thread, ThreadId }
import ./holding { Holding }
import ./orders { Orders }
import ./routes { Route, Signpost }
import ./stock { Bead, Stock }
import ./yarn { Yarn }

part settling

// The lengths of the yarn from the old sweater to the entry, and from the exit to the needles.
pub const loose_end_length = 300
pub const lead_length = 280

// A stitch is wanted soon if its turn would come no more than this many ticks after it arrived.
const slack = 200

// A thread holds a few more beads than its length, or one that was running smoothly would be full.
const crowding = 8

// The most stitches that are dug off spools in one of the needles' waits, which is twenty spools'
// worth. No table is known to need so many. If one dug in circles, this would turn that into a
// stall.
pub const max_digs = 50_000

// Spare beads wait their turn in their thread's lane, which has the thread's id. A wanted bead is
// never held up by them, so it has a lane to itself, which is named after its place in the pattern.
pub const loose_end = bench.max_threads
const lane_count = loose_end + 1 + orders.horizon

pub fn lane_for(place: Int) -> Size { loose_end + 1 + place.floor_mod(orders.horizon) }

// `head_start` is how far ahead of the needles its place was when a wanted bead set off.
pub data Booking { route: Frozen<Route>, head_start: Int }

// The threads that a spare bead has taken during one of the needles' waits.
pub data Trail { wait: Int = 0, threads: List<ThreadId> = [] }

pub data Trip { arrives: Int, booking: Booking? = none, trail: Trail = Trail {} }

spec fn Trip.has_taken(self, thread: Int, wait: Int) -> Bool {
  @trail.wait == wait and @trail.threads.any(taken => taken == thread)
}

// `edits` counts the changes to the pattern and the bench. Nothing that has moved so far is still
// moving after the tick `busy_until`. `wait` numbers the needles' waits: a new one begins with each
// stitch that's knitted, and with each change to the bench. `digs` counts the stitches that
// have been dug off spools in this wait.
pub type Machine {
  pub readonly stock: Stock<Trip>,
  pub readonly bench: Bench,
  pub readonly posts: List<Signpost>,
  pub readonly holding: Holding = Holding(),
  pub readonly orders: Orders = Orders(),
  pub readonly now: Int = 0,
  pub readonly edits: Int = 0,
  pub readonly digs: Size = 0,
  spool_ids: List<NodeId>,
  busy_until: Int = 0,
  wait: Int = 0,
}
  claim @stock.lanes.size == lane_count and @stock.spools.size == bench.max_nodes
  claim @posts.size == bench.max_nodes and every id, post in @posts { post.is_true(@bench, id) }
  claim @spool_ids == @bench.spool_ids()
  claim @wait >= 0 and @digs <= max_digs
  claim @now >= 0 and @busy_until >= 0 and (@stock.has_begun or @now == 0)
  // A spare bead has no booking, and its trail is from this wait or an earlier one.
  claim every lane in 0..loose_end + 1 {
    every bead in @stock.lanes[lane] { bead.trip.booking is none and bead.trip.trail.wait <= @wait }
  }
  // A spare bead is on a thread that exists, and a wound stitch is on a spool that does.
  claim every id in 0..bench.max_threads { @stock.lanes[id].is_empty() or @bench.threads.has(id) }
  claim every id in 0..bench.max_nodes {
    @stock.spools[id].stitches.is_empty() or @bench.nodes.has(id)
  }
  // Every bead has arrived by the time that the machine stops being busy.
  claim every lane in @stock.lanes {
    every bead in lane { bead.trip.arrives <= max(@busy_until, @now) }
  }
  // No more beads wait on a thread than fit along it.
  claim every id, thread in @bench.threads { @stock.lanes[id].size <= thread.length() + crowding }
  // A wanted bead is on a route that exists, all the way to the exit.
  claim every lane in loose_end + 1..lane_count {
    every bead in @stock.lanes[lane] { bead.trip.leads_to_exit(@bench) }
  }
  // Once unraveling has begun, the orders reach as far as the horizon.
  claim @orders.end
    == if @stock.has_begun {
      min(@stock.knitted.size + orders.horizon, @stock.pattern.size)
    } else {
      0
    }
  claim @stock.knitted.size <= @orders.end
  // Each of those places has one bead of its color on the way, or else an order for one.
  claim every place in @stock.knitted.size..@stock.knitted.size + orders.horizon {
    lane = @stock.lanes[lane_for(place)]
    lane.is_empty()
      or (lane.size == 1 and place < @orders.end and lane[0].color == @stock.pattern[place])
  }
  claim every color: Yarn {
    every place: Int {
      @orders.has(color, place) == is_open_for(@stock, @orders.end, color, place)
    }
  }
  claim every method { @stock.original == old @stock.original }
  claim every method except [set_pattern] { @stock.pattern == old @stock.pattern }
  claim every method except [begin] { @stock.has_begun == old @stock.has_begun }
  claim every method except [set_bench] { identical(@bench, old @bench) }
  claim every method except [tick, run_to_rest] { @now == old @now }

spec fn Trip.leads_to_exit(self, network: Bench) -> Bool {
  @booking is some(booking)
    and booking.route.value.is_on(network)
    and booking.route.to == bench.exit
}

// Whether a place before `end` has still to be knitted in a color, and has no stitch on its way.
spec fn is_open_for(stock: Stock<Trip>, end: Int, color: Yarn, place: Int) -> Bool {
  stock.knitted.size <= place < end
    and stock.pattern.get(place) == color
    and stock.lanes.get(lane_for(place))?.size == 0
}

pub fn Machine.new(sweater: [Yarn], pattern: [Yarn], take network: Bench) -> Machine {
  claim result.stock.original == sweater and result.stock.pattern == pattern
  claim not result.stock.has_begun and identical(result.bench, old network)

  Machine {
    stock: Stock.new(sweater, pattern, lane_count, bench.max_nodes),
    posts: routes.signposts(network),
    spool_ids: network.spool_ids(),
    bench: network,
  }
}

pub fn Machine.begin(edit self) {
  @stock.begin()
  if @stock.has_begun { @orders.look_ahead(@stock.pattern, @stock.knitted.size) }
}

// Stitches may be on their way to any place that has been ordered, so those can't change.
pub fn Machine.set_pattern(edit self, pattern: [Yarn]) -> Bool {
  spec keeps_orders = pattern.size == old @stock.pattern.size
    and pattern[..old @orders.end] == (old @stock.pattern)[..old @orders.end]
  claim result
    == (keeps_orders and (not @stock.has_begun or stock.is_enough(@stock.original, pattern)))
  claim @stock.pattern == if result { pattern } else { old @stock.pattern }
  claim @orders.end == old @orders.end

  fixed = @stock.pattern[..@orders.end]
  if pattern.size != @stock.pattern.size or pattern[..fixed.size] != fixed { return false }
  @edits += 1
  @stock.set_pattern(pattern)
}

pub fn Machine.is_finished(self) -> Bool { @stock.knitted.size == @stock.pattern.size }

pub fn Machine.is_working(self) -> Bool { @stock.has_begun and not @is_finished() }

// Whether everything has come to rest with knitting still to do.
pub fn Machine.is_stalled(self) -> Bool {
  // No stall is shown while a bead is still on its way.
  claim if result {
    every lane in @stock.lanes {
      every bead in lane { bead.trip.arrives <= @now }
    }
  }

  @now - 2 > @busy_until and not @is_finished()
}

// ## Changing the bench

// The stitches on whatever the new bench lacks go back on the old sweater. An id is taken to mean
// the same thing on both benches, so don't remove and add in one change.
pub fn Machine.set_bench(edit self, take network: Bench) {
  proved require @bench.agrees_with(network)
  claim identical(@bench, old network)
  claim @has_fresh_trails() and not @is_stalled()

  @clear_lost_spools(network)
  @clear_lost_threads(network)
  @recall_lost_bookings(network)
  (@posts, @spool_ids) = (routes.signposts(network), network.spool_ids())
  @bench = network
  @renew_promises()
  @edits += 1
  @begin_wait()
}

fn Machine.clear_lost_spools(edit self, network: Bench) {
  claim every id in 0..bench.max_nodes {
    @stock.spools[id].stitches.is_empty() or network.nodes.has(id)
  }

  for id in 0..bench.max_nodes {
    invariant every done in 0..id {
      @stock.spools[done].stitches.is_empty() or network.nodes.has(done)
    }

    if network.nodes.has(id) { continue }
    spec before = @stock.spools
    while @stock.unwind(id, loose_end, Trip { arrives: @now }) {
      invariant every done in 0..id { @stock.spools[done].stitches == before[done].stitches }

      @stock.put_back(loose_end)
    }
  }
}

fn Machine.clear_lost_threads(edit self, network: Bench) {
  claim every id in 0..bench.max_threads { @stock.lanes[id].is_empty() or network.threads.has(id) }
  claim @stock.spools == old @stock.spools

  for id in 0..bench.max_threads {
    invariant every done in 0..id { @stock.lanes[done].is_empty() or network.threads.has(done) }

    if network.threads.has(id) { continue }
    spec before = @stock.lanes
    while @stock.put_back(id) {
      invariant every done in 0..id { @stock.lanes[done].size == before[done].size }
    }
  }
}

fn Machine.recall_lost_bookings(edit self, network: Bench) {
  proved require @bench.agrees_with(network)
  claim every lane in loose_end + 1..lane_count {
    every bead in @stock.lanes[lane] { bead.trip.leads_to_exit(network) }
  }

  claim @stock.spools == old @stock.spools
  claim every id in 0..bench.max_threads { @stock.lanes[id].size == old @stock.lanes[id].size }

  for place in reverse @stock.knitted.size..@orders.end {
    invariant every done in place..@stock.knitted.size + orders.horizon {
      is_booked_on(@stock.lanes, done, network)
    }

    booking = @stock.lanes[lane_for(place)].first()?.trip.booking else continue
    if booking.route.legs.all(leg => network.threads.has(leg.thread)) {
      proof routes.outlasts_a_change(booking.route.value, @bench, network)
      continue
    }

    @orders.reopen(@stock.pattern[place], place)
    @stock.put_back(lane_for(place))
  }

  prove every lane in loose_end + 1..lane_count {
    every bead in @stock.lanes[lane] { bead.trip.leads_to_exit(network) }
  } by {
    prove is_booked_on(@stock.lanes, place_of(lane, @stock.knitted.size), network)
  }
}

spec fn is_booked_on(lanes: [List<Bead<Trip>>], place: Int, network: Bench) -> Bool {
  require lanes.size == lane_count

  every bead in lanes[lane_for(place)] { bead.trip.leads_to_exit(network) }
}

// Each lane for a wanted bead belongs to one of the places that the needles will reach next.
spec fn place_of(lane: Int, knitted: Size) -> Int {
  opaque

  require loose_end < lane < lane_count
  claim knitted <= result < knitted + orders.horizon and lane_for(result) == lane

  knitted + (lane - loose_end - 1 - knitted).floor_mod(orders.horizon)
}

fn Machine.renew_promises(edit self) {
  @holding = Holding()
  for id, thread in @bench.threads {
    if not @spool_ids.has(thread.to) { continue }
    for bead in @stock.lanes[id] { @holding.promise(thread.to, bead.color) }
  }
}

// ## Running

pub fn Machine.tick(edit self) {
  // No junction or spool is passed over.
  claim if @stock.has_begun {
    Machine.serve_threads called
      and Machine.serve(lane: loose_end) called
      and Machine.release_spools called
  }

  claim @now == old @now + Int(@stock.has_begun)
  claim @stock.knitted.size > old @stock.knitted.size or @has_settled_since(old self)

  if not @stock.has_begun { return }
  @now += 1
  @knit()
  @holding.survey(@spool_ids, @stock.spools, @posts, @orders)
  @serve_threads()
  @serve(loose_end, bench.entry)
  @release_spools()
  @unravel()
}

fn Machine.serve_threads(edit self) {
  claim every id, _ in @bench.threads { Machine.serve(lane: id) called }
  claim @has_settled_since(old self)

  ends = @bench.threads.map((id, thread) => (id, thread.to))
  for (id, to) in ends { @serve(id, to) }
}

fn Machine.release_spools(edit self) {
  claim every id in @spool_ids { Machine.release(id: id) called }
  claim @has_settled_since(old self)

  for k in 0..@spool_ids.size { @release(@spool_ids[k]) }
}

fn Machine.knit(edit self) {
  // The needles never turn away the bead that has come for their place.
  claim @stock.knitted.size
    == old @stock.knitted.size
      + Int((old self).arrived(lane_for(old @stock.knitted.size)) is not none)
  claim if @stock.knitted.size > old @stock.knitted.size {
    @has_fresh_trails()
  } else {
    identical(self, old self)
  }

  lane = lane_for(@stock.knitted.size)
  if @arrived(lane) is none or not @stock.knit(lane) { return }
  @orders.look_ahead(@stock.pattern, @stock.knitted.size)
  @begin_wait()
}

fn Machine.begin_wait(edit self) {
  @wait += 1
  @digs = 0
  @keep_busy(0)
}

// Whether every spare bead is free to take any thread again.
spec fn Machine.has_fresh_trails(self) -> Bool {
  every lane in 0..loose_end + 1 {
    every bead in @stock.lanes[lane] {
      every thread: ThreadId { not bead.trip.has_taken(thread, @wait) }
    }
  }
}

fn Machine.unravel(edit self) {
  proved require @stock.has_begun
  claim @has_settled_since(old self)

  if @stock.lanes[loose_end].size >= loose_end_length or @stock.sweater.is_empty() { return }
  @stock.unravel(loose_end, @spare_trip(loose_end_length))
}

// The color of the bead that's waiting at the end of a lane.
pub fn Machine.arrived(self, lane: Size) -> Yarn? {
  require lane < lane_count

  bead = try @stock.lanes[lane].first()
  if bead.trip.arrives <= @now { bead.color } else { none }
}

// The threads that a lane's first bead has taken in this wait.
fn Machine.threads_taken(self, lane: Size) -> List<ThreadId> {
  claim every thread: ThreadId {
    result.has(thread) == @stock.lanes[lane][0].trip.has_taken(thread, @wait)
  }

  trail = @stock.lanes[lane][0].trip.trail
  if trail.wait == @wait { trail.threads } else { [] }
}

// Where a stitch sets off from: the front of a lane, or the top of a spool.
type Source = lane(Size) | spool(NodeId)

spec fn Source.color_in(self, stock: Stock<Trip>) -> Yarn? {
  match self {
    :lane(lane) => stock.lanes.get(lane)?.first()?.color
    :spool(id) => stock.spools.get(id)?.stitches.last()
  }
}

// Whether a source's next stitch is a spare one of a color, and is at a node.
spec fn Machine.offers(self, source: Source, node: NodeId, color: Yarn) -> Bool {
  source.color_in(@stock) == color and match source {
    :lane(lane) => @leads_to(lane, node)
    :spool(id) => id == node
  }
}

// Whether a lane of spare beads ends at a node.
spec fn Machine.leads_to(self, lane: Size, node: NodeId) -> Bool {
  if lane < loose_end {
    @bench.threads.get(lane)?.to == node
  } else {
    lane == loose_end and node == bench.entry
  }
}

fn send(edit stock: Stock<Trip>, source: Source, to: Size, take trip: Trip) {
  spec color = source.color_in(old stock)
  proved require source.color_in(stock) is not none and to < stock.lanes.size
  claim stock.lanes.size == old stock.lanes.size and stock.spools.size == old stock.spools.size
  claim every id, lane in old stock.lanes {
    rest = if source == :lane(id) { lane[1..] } else { lane[..] }
    identical(
      stock.lanes[id][..],
      if id == to and color is some(sent) {
        rest + [Bead { color: sent, trip: old trip }]
      } else {
        rest
      },
    )
  }

  claim every id, held in old stock.spools {
    stock.spools[id].stitches
      == held.stitches[..held.stitches.size - Int(source is :spool(from) and from == id)]
  }

  claim every wait: Int {
    moves_in(stock, wait)
      == moves_in(old stock, wait)
        - source.moves_left(old stock, wait)
        + (old trip).moves_left(wait)
  }

  match source {
    :lane(lane) => stock.pass(lane, to, trip)
    :spool(id) => stock.unwind(id, to, trip)
  }
}

// Whether a stitch at a node is wanted soon at a place: it has a way to the needles, the place is
// open for its color, and its turn there would come by about the time that it arrived. A place
// that it would be late for is left to a nearer spool, if one has the color.
spec fn Machine.wants_soon(self, node: NodeId, color: Yarn, place: Int) -> Bool {
  @posts[node].to_exit is some(route)
    and is_open_for(@stock, @stock.knitted.size + orders.horizon, color, place)
    and @stock.has_begun
    and place - @stock.knitted.size <= route.length + lead_length + slack
    and (place - @stock.knitted.size >= route.length + lead_length
      or not @holding.is_offered_within(color, route.length))
}

// Whether the stitch at a node has set off for the needles if it was wanted soon, and none has if
// it wasn't.
spec fn Machine.has_dispatched(self, before: Machine, node: NodeId, color: Yarn) -> Bool {
  if any place: Int { before.wants_soon(node, color, place) } {
    any place: Int {
      before.wants_soon(node, color, place) and @is_coming_from(node, place)
    }
  } else {
    every lane in loose_end + 1..lane_count {
      @stock.lanes[lane].size == before.stock.lanes[lane].size
    }
  }
}

spec fn Machine.is_coming_from(self, node: NodeId, place: Int) -> Bool {
  @stock.lanes[lane_for(place)].first()?.trip.booking?.route.from == node
}

// Whether the only threads that have gained a bead are ones that start at a node.
spec fn Machine.has_only_left(self, before: Machine, node: NodeId) -> Bool {
  every id in 0..bench.max_threads {
    @stock.lanes[id].size <= before.stock.lanes[id].size or @bench.threads.get(id)?.from == node
  }
}

// A spool winds on the bead that has reached it. A junction sends it toward the needles if it'll be
// wanted soon, or else toward a spool. If neither will have it, it waits.
fn Machine.serve(edit self, lane: Size, node: NodeId) {
  proved require @leads_to(lane, node)
  claim if (old self).arrived(lane) is some(color) {
    @bench.nodes[node].kind == :spool or @has_dispatched(old self, node, color)
  } else {
    identical(self, old self)
  }

  claim @has_only_left(old self, node) and @has_settled_since(old self)
  claim every id, held in old @stock.spools {
    id == node or @stock.spools[id].stitches == held.stitches
  }

  color = @arrived(lane) else return
  if @bench.nodes[node].kind == :spool {
    if @would_bury_next_stitch(node, color) { return }
    if not @stock.wind(lane, node) { return }
    @holding.receive(node)
    @keep_busy(0)
  } else if not @book(:lane(lane), node, color) {
    @shelve(:lane(lane), node, color, @threads_taken(lane))
  }
}

// The stitch that the needles are waiting for gets off a spool before another color goes on, which
// takes one tick. Otherwise the beads that were dug off it could come round and cover it each time.
fn Machine.would_bury_next_stitch(self, id: NodeId, color: Yarn) -> Bool {
  top = @stock.spools[id].stitches.last() else return false
  top != color and @orders.first(top) == @stock.knitted.size and @posts[id].to_exit is not none
}

// A spool lets go of its newest stitch if that's wanted soon, or is on top of one that is.
fn Machine.release(edit self, id: NodeId) {
  claim if (old @stock.spools)[id].stitches.last() is some(color) {
    @has_dispatched(old self, id, color)
  }

  claim @has_only_left(old self, id) and @has_settled_since(old self)

  color = @stock.spools[id].stitches.last() else return
  if not @book(:spool(id), id, color) and @holding.digging == id and @digs < max_digs {
    @shelve(:spool(id), id, color, [])
  }
}

// Sends a stitch that's at a node to a place in the pattern, if there's one for it.
fn Machine.book(edit self, source: Source, node: NodeId, color: Yarn) -> Bool {
  proved require @offers(source, node, color)
  claim result or identical(self, old self)
  claim @has_settled_since(old self)
  claim result == any place: Int { (old self).wants_soon(node, color, place) }
  claim @has_dispatched(old self, node, color)
  claim every id in 0..bench.max_threads { @stock.lanes[id].size <= old @stock.lanes[id].size }

  route = @posts[node].to_exit else return false
  (distance, knitted) = (route.length + lead_length, @stock.knitted.size)

  // A place that this stitch would be late for is left to a nearer spool, if one has the color.
  from = if @holding.is_offered_within(color, route.length) { knitted + distance } else { 0 }
  place = @orders.fill(color, from, knitted + distance + slack) else return false
  booking = Booking { route, head_start: max(place - knitted, distance) }
  send(edit @stock, source, lane_for(place), Trip { arrives: @now + distance, booking })

  // This can't call `keep_busy`, since the machine's claims don't hold until it's done.
  @busy_until = max(@busy_until, @now + distance)
  prove (old self).wants_soon(node, color, place) and @is_coming_from(node, place)
  true
}

// Sends a spare stitch down the first thread toward a spool, if there's one for it. Each junction
// chooses afresh, so a stitch could go round for ever if it were allowed down a thread that it has
// `taken` already.
fn Machine.shelve(edit self, source: Source, node: NodeId, color: Yarn, taken: [ThreadId]) {
  proved require @offers(source, node, color)
  proved require match source {
    :lane(lane) => every thread: ThreadId {
      taken.has(thread) == @stock.lanes[lane][0].trip.has_taken(thread, @wait)
    }
    :spool(_) => @digs < max_digs
  }

  claim @has_only_left(old self, node) and @has_settled_since(old self)
  claim every lane in loose_end + 1..lane_count {
    @stock.lanes[lane].size == old @stock.lanes[lane].size
  }

  ways = @posts[node].to_spools
  best = @holding.choose(
    color,
    ways,
    @stock.spools,
    thread => @is_open(thread) and not taken.has(thread),
  )
  route = ways[best else return]
  if route.legs.size == 1 { @holding.promise(route.to, color) }
  leg = route.legs[0]
  trip = @spare_trip(leg.length, taken + [leg.thread])
  proof a_thread_costs_a_move(source.trip_in(@stock), trip, leg.thread, @wait)
  send(edit @stock, source, leg.thread, trip)
  if source is :spool(_) { @digs += 1 }
}

fn Machine.is_open(self, thread: ThreadId) -> Bool {
  @stock.lanes[thread].size < @bench.threads[thread].length() + crowding
}

fn Machine.spare_trip(edit self, length: Int, take threads: List<ThreadId> = []) -> Trip {
  @keep_busy(length)
  Trip { arrives: @now + length, trail: Trail { wait: @wait, threads } }
}

fn Machine.keep_busy(edit self, ticks: Int) { @busy_until = max(@busy_until, @now + ticks) }
