// Moves the stitches across the bench, one tick at a time. In a tick, a bead moves one unit along
// its thread, the sweater can give up a stitch, and the needles can knit one.
import ./bench { Bench, NodeId, Thread, ThreadId }
import ./holding { Holding }
import ./orders { Orders }
import ./routes { Route, Signpost }
import ./stock { Stock }
import ./yarn { Yarn }

// The lengths of the yarn from the old sweater to the entry, and from the exit to the needles.
pub const loose_end_length = 300
pub const lead_length = 280

// A stitch is wanted soon if its turn would come no more than this many ticks after it arrived.
const slack = 200

// A thread holds a few more beads than its length, or one that was running smoothly would be full.
const crowding = 8

// Spare beads wait their turn in their thread's lane, which has the thread's id. A wanted bead is
// never held up by them, so it has a lane to itself, which is named after its place in the pattern.
pub const loose_end = bench.max_threads
const lane_count = loose_end + 1 + orders.horizon

pub fn lane_for(place: Int) -> Size { loose_end + 1 + place % orders.horizon }

// `head_start` is how far ahead of the needles its place was when a wanted bead set off.
pub data Booking { route: Frozen<Route>, head_start: Int }

// The threads that a spare bead has taken during one of the needles' waits.
pub data Trail { wait: Int = 0, threads: List<ThreadId> = [] }

pub data Trip { arrives: Int, booking: Booking? = none, trail: Trail = Trail {} }

// `edits` counts the changes to the pattern and the bench. Nothing that has moved so far is still
// moving after the tick `busy_until`. `wait` numbers the needles' waits: a new one begins with each
// stitch that's knitted, and with each change to the bench.
pub type Machine {
  pub readonly stock: Stock<Trip>,
  pub readonly bench: Bench,
  pub readonly posts: List<Signpost>,
  pub readonly holding: Holding = Holding(),
  pub readonly orders: Orders = Orders(),
  pub readonly now: Int = 0,
  pub readonly edits: Int = 0,
  spool_ids: List<NodeId>,
  busy_until: Int = 0,
  wait: Int = 0,
}

pub fn Machine.new(sweater: [Yarn], pattern: [Yarn], take network: Bench) -> Machine {
  Machine {
    stock: Stock.new(sweater, pattern, lane_count, bench.max_nodes),
    posts: routes.signposts(network),
    spool_ids: network.spool_ids(),
    bench: network,
  }
}

pub fn Machine.begin(edit self) { @stock.begin() }

// Stitches may be on their way to any place that has been ordered, so those can't change.
pub fn Machine.set_pattern(edit self, pattern: [Yarn]) -> Bool {
  fixed = @stock.pattern[..@orders.end]
  if pattern.size < fixed.size or pattern[..fixed.size] != fixed { return false }
  @edits += 1
  @stock.set_pattern(pattern)
}

pub fn Machine.is_finished(self) -> Bool { @stock.knitted.size == @stock.pattern.size }

pub fn Machine.is_working(self) -> Bool { @stock.has_begun and not @is_finished() }

// Whether everything has come to rest with knitting still to do.
pub fn Machine.is_stalled(self) -> Bool { @now > @busy_until + 2 and not @is_finished() }

// ## Changing the bench

// The stitches on whatever the new bench lacks go back on the old sweater. An id is taken to mean
// the same thing on both benches, so don't remove and add in one change.
pub fn Machine.set_bench(edit self, take network: Bench) {
  (@posts, @spool_ids) = (routes.signposts(network), network.spool_ids())
  @bench = network
  @clear_lost_spools()
  @clear_lost_threads()
  @recall_lost_bookings()
  @renew_promises()
  @edits += 1
  @wait += 1
  @keep_busy(0)
}

fn Machine.clear_lost_spools(edit self) {
  for id in 0..bench.max_nodes {
    if @bench.nodes.has(id) { continue }
    while @stock.unwind(id, loose_end, Trip { arrives: @now }) { @stock.put_back(loose_end) }
  }
}

fn Machine.clear_lost_threads(edit self) {
  for id in 0..bench.max_threads {
    if @bench.threads.has(id) { continue }
    while @stock.put_back(id) {}
  }
}

fn Machine.recall_lost_bookings(edit self) {
  for place in reverse @stock.knitted.size..@orders.end {
    booking = @stock.lanes[lane_for(place)].first()?.trip.booking else continue
    if booking.route.legs.all(leg => @bench.threads.has(leg.thread)) { continue }
    @orders.reopen(@stock.pattern[place], place)
    @stock.put_back(lane_for(place))
  }
}

fn Machine.renew_promises(edit self) {
  @holding = Holding()
  for id, thread in @bench.threads {
    if not @spool_ids.has(thread.to) { continue }
    for bead in @stock.lanes[id] { @holding.promise(thread.to, bead.color) }
  }
}

// ## Running

pub fn Machine.tick(edit self) {
  if not @stock.has_begun { return }
  @now += 1
  @knit()
  @orders.look_ahead(@stock.pattern, @stock.knitted.size)
  @holding.survey(@spool_ids, @stock.spools, @posts, @orders)
  for (id, to) in @bench.threads.map((id, thread) => (id, thread.to)) { @serve(id, to) }
  @serve(loose_end, bench.entry)
  for k in 0..@spool_ids.size { @release(@spool_ids[k]) }
  @unravel()
}

fn Machine.knit(edit self) {
  lane = lane_for(@stock.knitted.size)
  if @arrived(lane) is none or not @stock.knit(lane) { return }
  @wait += 1
  @keep_busy(0)
}

fn Machine.unravel(edit self) {
  if @stock.lanes[loose_end].size >= loose_end_length or @stock.sweater.is_empty() { return }
  @stock.unravel(loose_end, @spare_trip(loose_end_length))
}

// The color of the bead that's waiting at the end of a lane.
pub fn Machine.arrived(self, lane: Size) -> Yarn? {
  bead = try @stock.lanes[lane].first()
  if bead.trip.arrives <= @now { bead.color } else { none }
}

// The threads that a lane's first bead has taken in this wait.
fn Machine.threads_taken(self, lane: Size) -> List<ThreadId> {
  trail = @stock.lanes[lane][0].trip.trail
  if trail.wait == @wait { trail.threads } else { [] }
}

// A spool winds on the bead that has reached it. A junction sends it toward the needles if it'll be
// wanted soon, or else toward a spool. If neither will have it, it waits.
fn Machine.serve(edit self, lane: Size, node: NodeId) {
  color = @arrived(lane) else return
  if @bench.nodes[node].kind == :spool {
    if @would_bury_next_stitch(node, color) { return }
    if @stock.wind(lane, node) { @holding.receive(node) }
    @keep_busy(0)
  } else {
    departure = @book(node, color) else @shelve(node, color, @threads_taken(lane))
    if departure is some((to, trip)) { @stock.pass(lane, to, trip) }
  }
}

// The stitch that the needles are waiting for gets off a spool before another color goes on, which
// takes one tick. Otherwise the beads that were dug off it could come round and cover it each time.
fn Machine.would_bury_next_stitch(self, id: NodeId, color: Yarn) -> Bool {
  top = @stock.spools[id].stitches.last() else return false
  top != color and @orders.first(top) == @stock.knitted.size and @posts[id].to_exit is not none
}

// A spool lets go of its newest stitch if that's wanted soon, or is on top of one that is.
fn Machine.release(edit self, id: NodeId) {
  color = @stock.spools[id].stitches.last() else return
  var departure = @book(id, color)
  if departure is none and @holding.digging == id { departure = @shelve(id, color, []) }
  if departure is some((to, trip)) { @stock.unwind(id, to, trip) }
}

// Finds a place in the pattern for a stitch that's at a node, and returns its lane and its trip.
fn Machine.book(edit self, node: NodeId, color: Yarn) -> (Size, Trip)? {
  route = try @posts[node].to_exit
  (distance, knitted) = (route.length + lead_length, @stock.knitted.size)

  // A place that this stitch would be late for is left to a nearer spool, if one has the color.
  from = if @holding.is_offered_within(color, route.length) { knitted + distance } else { 0 }
  place = try @orders.fill(color, from, knitted + distance + slack)
  @keep_busy(distance)
  booking = Booking { route, head_start: max(place - knitted, distance) }
  (lane_for(place), Trip { arrives: @now + distance, booking })
}

// Finds the first thread toward a spool for a spare stitch, and returns its lane and its trip.
// Each junction chooses afresh, so a stitch could go round for ever if it were allowed down a
// thread that it has `taken` already.
fn Machine.shelve(edit self, node: NodeId, color: Yarn, taken: [ThreadId]) -> (Size, Trip)? {
  ways = @posts[node].to_spools
  best = @holding.choose(
    color,
    ways,
    @stock.spools,
    thread => @is_open(thread) and not taken.has(thread),
  )
  route = ways[try best]
  if route.legs.size == 1 { @holding.promise(route.to, color) }
  leg = route.legs[0]
  (leg.thread, @spare_trip(leg.length, taken + [leg.thread]))
}

fn Machine.is_open(self, thread: ThreadId) -> Bool {
  @stock.lanes[thread].size < @bench.threads[thread].length() + crowding
}

fn Machine.spare_trip(edit self, length: Int, take threads: List<ThreadId> = []) -> Trip {
  @keep_busy(length)
  Trip { arrives: @now + length, trail: Trail { wait: @wait, threads } }
}

fn Machine.keep_busy(edit self, ticks: Int) { @busy_until = max(@busy_until, @now + ticks) }
