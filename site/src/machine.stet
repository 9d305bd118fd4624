// Moves the stitches across the bench, one tick at a time. In a tick, a bead moves one unit along
// its thread, the sweater can give up a stitch, and the needles can knit one.
import ./bench { Bench, NodeId, Thread, ThreadId }
import ./holding { Holding }
import ./orders { Orders }
import ./routes { Leg, Route, Signpost }
import ./stock { Bead, Stock }
import ./yarn { Yarn }

must only panic explicitly

part dispatch, rewiring, settling

// At 1×.
pub const ticks_a_second = 240

// The lengths of the yarn from the old sweater to the entry, and from the exit to the needles.
pub const loose_end_length = 300
pub const lead_length = 280

// A stitch is wanted soon if its turn would come no more than this many ticks after it arrived.
const slack = 200

// A thread holds a few more beads than its length, or one that was running smoothly would be full.
const crowding = 8

// The most stitches that are dug off spools in one of the needles' waits, which is twenty spools'
// worth. No table is known to need so many. If one dug in circles, this would turn that into a
// stall.
pub const max_digs = 50_000

// Spare beads wait their turn in their thread's lane, which has the thread's id. A wanted bead is
// never held up by them, so it has a lane to itself, which is named after its place in the pattern.
pub const loose_end = bench.max_threads
const lane_count = loose_end + 1 + orders.horizon

pub fn lane_for(place: Int) -> Size { loose_end + 1 + place.floor_mod(orders.horizon) }

// `head_start` is how far ahead of the needles its place was when a wanted bead set off.
pub data Booking { route: Frozen<Route>, head_start: Int }

// The threads that a spare bead has taken during one of the needles' waits.
pub data Trail { wait_number: Int = 0, threads: List<ThreadId> = [] }

pub data Trip { arrives: Int, booking: Booking? = none, trail: Trail = Trail {} }

spec fn Trip.has_taken(self, thread: Int, wait_number: Int) -> Bool {
  @trail.wait_number == wait_number and @trail.threads.any(taken => taken == thread)
}

// `edits` counts the changes to the pattern and the bench. Nothing that has moved so far is still
// moving after the tick `busy_until`. `wait_number` tells the needles' waits apart: a new one
// begins with each stitch that's knitted, and with each change to the bench. This one began at the
// tick `wait_began`, and `digs` counts the stitches that have been dug off spools in it.
pub type Machine {
  pub readonly stock: Stock<Trip>,
  pub readonly bench: Bench,
  pub readonly posts: List<Signpost>,
  pub readonly holding: Holding = Holding(),
  pub readonly orders: Orders = Orders(),
  pub readonly now: Size = 0,
  pub readonly edits: Int = 0,
  pub readonly digs: Size = 0,
  spool_ids: List<NodeId>,
  busy_until: Int = 0,
  wait_number: Int = 0,
  wait_began: Size = 0,
}
  claim @stock.lanes.size == lane_count and @stock.spools.size == bench.max_nodes
  claim @posts.size == bench.max_nodes and every id, post in @posts { post.is_true(@bench, id) }
  claim @spool_ids == @bench.spool_ids()
  claim @wait_number >= 0 and @wait_began <= @now and @digs <= max_digs
  claim @busy_until >= 0 and (@stock.has_begun or @now == 0)
  // A spare bead has no booking, and its trail is from this wait or an earlier one.
  claim every lane in 0..loose_end + 1 {
    every bead in @stock.lanes[lane] {
      bead.trip.booking is none and bead.trip.trail.wait_number <= @wait_number
    }
  }
  // A spare bead is on a thread that exists, and a wound stitch is on a spool that does.
  claim every id in 0..bench.max_threads { @stock.lanes[id].is_empty() or @bench.threads.has(id) }
  claim every id in 0..bench.max_nodes {
    @stock.spools[id].stitches.is_empty() or @bench.nodes.has(id)
  }
  // Every bead has arrived by the time that the machine stops being busy.
  claim every lane in @stock.lanes {
    every bead in lane { bead.trip.arrives <= max(@busy_until, @now) }
  }
  // No more beads wait on a thread than fit along it.
  claim every id, thread in @bench.threads { @stock.lanes[id].size <= thread.length() + crowding }
  // A wanted bead is on a route that exists, all the way to the exit.
  claim every lane in loose_end + 1..lane_count {
    every bead in @stock.lanes[lane] { bead.trip.leads_to_exit(@bench) }
  }
  // Once unraveling has begun, the orders reach as far as the horizon.
  claim @orders.end
    == if @stock.has_begun {
      min(@stock.knitted.size + orders.horizon, @stock.pattern.size)
    } else {
      0
    }
  claim @stock.knitted.size <= @orders.end
  // Each of those places has one bead of its color on the way, or else an order for one.
  claim every place in @stock.knitted.size..@stock.knitted.size + orders.horizon {
    lane = @stock.lanes[lane_for(place)]
    lane.is_empty()
      or (lane.size == 1 and place < @orders.end and lane[0].color == @stock.pattern[place])
  }
  claim every color: Yarn {
    every place: Int {
      @orders.has(color, place) == is_open_for(@stock, @orders.end, color, place)
    }
  }
  claim every method { @stock.original == old @stock.original }
  claim every method except [set_pattern] { @stock.pattern == old @stock.pattern }
  claim every method except [begin] { @stock.has_begun == old @stock.has_begun }
  claim every method except [set_bench] { identical(@bench, old @bench) }
  claim every method except [tick, run_to_rest] { @now == old @now }
  claim every method except [tick, run_to_rest, knit, set_bench, begin_wait] {
    @wait_began == old @wait_began
  }

spec fn Trip.leads_to_exit(self, network: Bench) -> Bool {
  @booking is some(booking)
    and booking.route.value.is_on(network)
    and booking.route.to == bench.exit
}

// Whether a place before `end` has still to be knitted in a color, and has no stitch on its way.
spec fn is_open_for(stock: Stock<Trip>, end: Int, color: Yarn, place: Int) -> Bool {
  stock.knitted.size <= place < end
    and stock.pattern.get(place) == color
    and stock.lanes.get(lane_for(place))?.size == 0
}

pub fn Machine.new(sweater: [Yarn], pattern: [Yarn], take network: Bench) -> Machine {
  claim result.stock.original == sweater and result.stock.pattern == pattern
  claim not result.stock.has_begun and identical(result.bench, old network)

  Machine {
    stock: Stock.new(sweater, pattern, lane_count, bench.max_nodes),
    posts: routes.signposts(network),
    spool_ids: network.spool_ids(),
    bench: network,
  }
}

pub fn Machine.begin(edit self) {
  @stock.begin()
  if @stock.has_begun { @orders.look_ahead(@stock.pattern, @stock.knitted.size) }
}

// Stitches may be on their way to any place that has been ordered, so those can't change.
pub fn Machine.set_pattern(edit self, pattern: [Yarn]) -> Bool {
  spec keeps_orders = pattern.size == old @stock.pattern.size
    and pattern[..old @orders.end] == (old @stock.pattern)[..old @orders.end]
  claim result
    == (keeps_orders and (not @stock.has_begun or stock.is_enough(@stock.original, pattern)))
  claim @stock.pattern == if result { pattern } else { old @stock.pattern }
  claim @orders.end == old @orders.end

  fixed = @stock.pattern[..@orders.end]
  if pattern.size != @stock.pattern.size or pattern[..fixed.size] != fixed { return false }
  @edits += 1
  @stock.set_pattern(pattern)
}

pub fn Machine.is_finished(self) -> Bool { @stock.knitted.size == @stock.pattern.size }

pub fn Machine.is_working(self) -> Bool { @stock.has_begun and not @is_finished() }

// Whether everything has come to rest with knitting still to do.
pub fn Machine.is_stalled(self) -> Bool {
  // No stall is shown while a bead is still on its way.
  claim if result {
    every lane in @stock.lanes {
      every bead in lane { bead.trip.arrives <= @now }
    }
  }

  @now - 2 > @busy_until and not @is_finished()
}

// How many ticks it is since unraveling began, a stitch was knitted or the bench changed.
pub fn Machine.waited(self) -> Size { @now - @wait_began }

// The color of the needles' next stitch.
pub fn Machine.wanted(self) -> Yarn {
  require not @is_finished()

  @stock.pattern[@stock.knitted.size]
}

pub fn Machine.is_next_on_its_way(self) -> Bool {
  not @stock.lanes[lane_for(@stock.knitted.size)].is_empty()
}

// ## Running

pub fn Machine.tick(edit self) {
  // The spools are surveyed afresh, and no junction or spool is passed over.
  claim if @stock.has_begun {
    Holding.survey called
      and Machine.serve_threads called
      and Machine.serve(lane: loose_end) called
      and Machine.release_spools called
  }

  claim @now == old @now + Int(@stock.has_begun)
  claim @stock.knitted.size > old @stock.knitted.size or @has_settled_since(old self)
  claim @waited()
    == if @stock.knitted.size > old @stock.knitted.size {
      0
    } else {
      (old self).waited() + Int(@stock.has_begun)
    }

  if not @stock.has_begun { return }
  @now += 1
  @knit()
  @holding.survey(@spool_ids, @stock.spools, @posts, @orders)
  @serve_threads()
  @serve(loose_end, bench.entry)
  @release_spools()
  @unravel()
}

fn Machine.serve_threads(edit self) {
  claim every id, _ in @bench.threads { Machine.serve(lane: id) called }
  claim @has_settled_since(old self)

  ends = @bench.threads.map((id, thread) => (id, thread.to))
  for (id, to) in ends { @serve(id, to) }
}

fn Machine.release_spools(edit self) {
  claim every id in @spool_ids { Machine.release(id: id) called }
  claim @has_settled_since(old self)

  for k in 0..@spool_ids.size { @release(@spool_ids[k]) }
}

fn Machine.knit(edit self) {
  // The needles never turn away the bead that has come for their place.
  claim @stock.knitted.size
    == old @stock.knitted.size
      + Int((old self).arrived(lane_for(old @stock.knitted.size)) is not none)
  claim if @stock.knitted.size > old @stock.knitted.size {
    @has_fresh_trails() and @waited() == 0
  } else {
    identical(self, old self)
  }

  lane = lane_for(@stock.knitted.size)
  if @arrived(lane) is none or not @stock.knit(lane) { return }
  @orders.look_ahead(@stock.pattern, @stock.knitted.size)
  @begin_wait()
}

fn Machine.begin_wait(edit self) {
  @wait_number += 1
  @wait_began = @now
  @digs = 0
  @keep_busy(0)
}

// Whether every spare bead is free to take any thread again.
spec fn Machine.has_fresh_trails(self) -> Bool {
  every lane in 0..loose_end + 1 {
    every bead in @stock.lanes[lane] {
      every thread: ThreadId { not bead.trip.has_taken(thread, @wait_number) }
    }
  }
}

fn Machine.unravel(edit self) {
  proved require @stock.has_begun
  claim @has_settled_since(old self)

  if @stock.lanes[loose_end].size >= loose_end_length or @stock.sweater.is_empty() { return }
  @stock.unravel(loose_end, @spare_trip(loose_end_length))
}

// The color of the bead that's waiting at the end of a lane.
pub fn Machine.arrived(self, lane: Size) -> Yarn? {
  require lane < lane_count

  bead = try @stock.lanes[lane].first()
  if bead.trip.arrives <= @now { bead.color } else { none }
}

fn Machine.spare_trip(edit self, length: Size, take threads: List<ThreadId> = []) -> Trip {
  @keep_busy(length)
  Trip { arrives: @now + length, trail: Trail { wait_number: @wait_number, threads } }
}

fn Machine.keep_busy(edit self, ticks: Size) { @busy_until = max(@busy_until, @now + ticks) }
