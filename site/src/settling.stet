// Why a table that's left alone always finishes or stalls. While the needles wait, there's a limit
// on how many more moves can be made, and each move uses one up. After the last, the beads come to
// rest.
part of machine

// A spare bead can take each thread, go onto a spool, and leave that for the needles.
const longest_trip = bench.max_threads + 2

spec fn Trip.moves_left(self, wait_number: Int) -> Int {
  opaque

  claim 0 <= result <= longest_trip
  claim if @booking is none { result >= 2 } else { result == 0 }

  if @booking is not none { return 0 }
  2 + range_list(0, bench.max_threads).count(thread => not @has_taken(thread, wait_number))
}

spec fn moves_in(stock: Stock<Trip>, wait_number: Int) -> Int {
  claim result >= 0

  stock.sweater.size * (longest_trip + 1)
    + stock.lanes.sum(lane => lane.sum(bead => bead.trip.moves_left(wait_number)))
    + stock.spools.sum(held => held.stitches.size)
}

// A stitch that's dug off a spool begins a new trip.
spec fn Machine.moves_left(self) -> Int {
  moves_in(@stock, @wait_number) + (max_digs - @digs) * longest_trip
}

spec fn Source.trip_in(self, stock: Stock<Trip>) -> Trip? {
  match self {
    :lane(lane) => stock.lanes.get(lane)?.first()?.trip
    :spool(_) => none
  }
}

// A stitch on a spool has one move left, which is to the needles.
spec fn Source.moves_left(self, stock: Stock<Trip>, wait_number: Int) -> Int {
  @trip_in(stock)?.moves_left(wait_number) else 1
}

// Whether the same wait goes on, with its stitch still on its way if it was, and a move has been
// used up, or else nothing has been set going.
spec fn Machine.has_settled_since(self, before: Machine) -> Bool {
  @wait_number == before.wait_number
    and @stock.knitted.size == before.stock.knitted.size
    and (@is_next_on_its_way() or not before.is_next_on_its_way())
    and (@moves_left() < before.moves_left()
      or (@moves_left() == before.moves_left() and @busy_until == before.busy_until))
}

proof fn a_thread_costs_a_move(earlier: Trip?, after: Trip, thread: ThreadId, wait_number: Int) {
  require if earlier is some(before) {
    before.booking is none
      and after.booking is none
      and not before.has_taken(thread, wait_number)
      and every other in 0..bench.max_threads {
        after.has_taken(other, wait_number)
          == (other == thread or before.has_taken(other, wait_number))
      }
  }

  claim if earlier is some(before) {
    after.moves_left(wait_number) < before.moves_left(wait_number)
  }

  if earlier is some(before) {
    count_differs_at(
      range_list(0, bench.max_threads),
      thread,
      other => not before.has_taken(other, wait_number),
      other => not after.has_taken(other, wait_number),
    )
  }
}

// However the table is laid out, the ticks come to an end in the last stitch or in a stall.
pub fn Machine.run_to_rest(edit self) {
  claim terminates
  claim if @stock.has_begun { @is_finished() or @is_stalled() }

  while @is_working() and not @is_stalled() {
    decreases (@stock.pattern.size - @stock.knitted.size, @moves_left(), @busy_until + 2 - @now)

    @tick()
  }
}
