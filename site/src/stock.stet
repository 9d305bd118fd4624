// Where every stitch is: in the old sweater, on its way somewhere, on a spool or in the new
// knitting. Other modules decide what should move, but only these methods can move it, so the
// rules here hold whatever they decide.
import ./spool { Spool }
import ./yarn { Tally, Yarn, count_in }

must only panic explicitly

// A loose stitch. `trip` is for the code that routes it, and means nothing here.
pub data Bead<Trip> { color: Yarn, trip: Trip }

// A lane is a line of beads, of which the first has been there longest. `original` is the sweater
// before it was unraveled. Like `pattern`, it's in the order of knitting, so it comes apart from
// its end.
pub type Stock<Trip> {
  pub readonly original: List<Yarn>,
  pub readonly sweater: List<Yarn>,
  pub readonly lanes: List<List<Bead<Trip>>>,
  pub readonly spools: List<Spool>,
  pub readonly knitted: List<Yarn> = [],
  pub readonly pattern: List<Yarn>,
  pub readonly has_begun: Bool = false,
}
  // The number of stitches of each color never changes.
  claim every color: Yarn {
    count_in(@sweater, color)
        + count_in_lanes(@lanes, color)
        + count_on_spools(@spools, color)
        + count_in(@knitted, color)
      == count_in(@original, color)
  }
  claim @sweater.size
      + @lanes.sum(lane => lane.size)
      + @spools.sum(held => held.stitches.size)
      + @knitted.size
    == @original.size
  claim every method { @original == old @original }
  claim every method except [set_pattern] { @pattern == old @pattern }
  // A spool only changes by winding and unwinding.
  claim every method except [wind, unwind] { @spools == old @spools }
  // What has been knitted is the start of the pattern, stitch for stitch, and it's never undone.
  claim @knitted.size <= @pattern.size and @knitted == @pattern[..@knitted.size]
  claim every method {
    @knitted.size >= old @knitted.size and @knitted[..old @knitted.size] == old @knitted
  }
  // The sweater stays whole until there's enough of every color for the pattern.
  claim if @has_begun { is_enough(@original, @pattern) } else { @sweater == @original }
  claim @has_begun
    or (@lanes.all(lane => lane.is_empty()) and @spools.all(held => held.stitches.is_empty()))

spec fn count_in_lanes<Trip>(lanes: [List<Bead<Trip>>], color: Yarn) -> Int {
  lanes.sum(lane => lane.count(bead => bead.color == color))
}

spec fn count_on_spools(spools: [Spool], color: Yarn) -> Int {
  spools.sum(held => count_in(held.stitches, color))
}

pub spec fn is_enough(supply: [Yarn], pattern: [Yarn]) -> Bool {
  every color: Yarn { count_in(pattern, color) <= count_in(supply, color) }
}

pub fn Stock.new<Trip>(
  sweater: [Yarn],
  pattern: [Yarn],
  lane_count: Size,
  spool_count: Size,
) -> Stock<Trip> {
  claim result.original == sweater and result.pattern == pattern and not result.has_begun

  Stock {
    original: sweater,
    sweater,
    lanes: List.filled_by(lane_count, _ => List<Bead<Trip>>()),
    spools: List.filled(spool_count, Spool()),
    pattern,
  }
}

// ## The pattern

// What the pattern needs of one color, and what the sweater has.
pub data Account { color: Yarn, needed: Size, supply: Size }

pub fn Account.shortage(self) -> Size {
  claim result == max(@needed - @supply, 0)

  if @needed > @supply { @needed - @supply } else { 0 }
}

// Such as "1,234 gold".
pub fn Account.shortfall(self) -> Text { "{@shortage().with_commas()} {@color.name}" }

pub fn accounts_for(sweater: [Yarn], pattern: [Yarn]) -> List<Account> {
  claim are_accounts_of(result, sweater, pattern)

  (supply, needed) = (Tally.of(sweater), Tally.of(pattern))
  Yarn.all.map(color => Account { color, needed: needed.get(color), supply: supply.get(color) })
}

// Whether there's a true account of each color, in order.
pub spec fn are_accounts_of(accounts: [Account], sweater: [Yarn], pattern: [Yarn]) -> Bool {
  accounts.size == yarn.color_count and every color: Yarn {
    account = accounts[Int(color)]
    account.color == color
      and account.needed == count_in(pattern, color)
      and account.supply == count_in(sweater, color)
  }
}

pub fn Stock.accounts<Trip>(self) -> List<Account> {
  claim are_accounts_of(result, @original, @pattern)

  accounts_for(@original, @pattern)
}

fn can_knit(sweater: [Yarn], pattern: [Yarn]) -> Bool {
  claim result == is_enough(sweater, pattern)

  (supply, needed) = (Tally.of(sweater), Tally.of(pattern))
  Yarn.all.all(color => needed.get(color) <= supply.get(color))
}

// Allows unraveling, unless a color is short.
pub fn Stock.begin<Trip>(edit self) {
  claim @has_begun == is_enough(@original, @pattern)

  if can_knit(@original, @pattern) { @has_begun = true }
}

// Once unraveling has begun, a new pattern has to keep what's knitted, and can't be short of yarn.
pub fn Stock.set_pattern<Trip>(edit self, pattern: [Yarn]) -> Bool {
  spec done = old @knitted
  spec keeps_knitting = pattern.size >= done.size and pattern[..done.size] == done
  claim result == (keeps_knitting and (not @has_begun or is_enough(@original, pattern)))
  claim @pattern == if result { pattern } else { old @pattern }

  if pattern.size < @knitted.size or pattern[..@knitted.size] != @knitted { return false }
  if @has_begun and not can_knit(@original, pattern) { return false }
  @pattern = pattern
  true
}

// ## Moving stitches
// Each of these returns false, and changes nothing, if the move isn't possible.

// Pulls the last stitch out of the sweater.
pub fn Stock.unravel<Trip>(edit self, to: Size, take trip: Trip) -> ignorable Bool {
  require to < @lanes.size
  claim result == (@has_begun and old @sweater.size > 0)
  claim if result {
    old @sweater == @sweater + [@lanes[to][@lanes[to].size - 1].color]
  }

  if not @has_begun { return false }
  color = @sweater.pop() else return false
  @lanes[to].push(Bead { color, trip })
  true
}

// Moves a lane's first bead to the end of a lane.
pub fn Stock.pass<Trip>(edit self, from: Size, to: Size, take trip: Trip) -> ignorable Bool {
  require from < @lanes.size, to < @lanes.size
  claim result == (old @lanes[from].size > 0)

  if @lanes[from].is_empty() { return false }
  bead = @lanes[from].remove(0)
  @lanes[to].push(Bead { color: bead.color, trip })
  true
}

// Winds a lane's first bead onto a spool.
pub fn Stock.wind<Trip>(edit self, from: Size, onto: Size) -> Bool {
  require from < @lanes.size, onto < @spools.size
  claim result == (old @lanes[from].size > 0 and old @spools[onto].stitches.size < spool.capacity)
  claim if result {
    @spools[onto].stitches == old @spools[onto].stitches + [old @lanes[from][0].color]
  }

  claim every id, held in old @spools {
    (result and id == onto) or @spools[id].stitches == held.stitches
  }

  if @lanes[from].is_empty() or not @spools[onto].wind(@lanes[from][0].color) { return false }
  _ = @lanes[from].remove(0)
  true
}

// Sends a spool's newest stitch down a lane.
pub fn Stock.unwind<Trip>(edit self, from: Size, to: Size, take trip: Trip) -> ignorable Bool {
  require from < @spools.size, to < @lanes.size
  claim result == (old @spools[from].stitches.size > 0)
  claim if result {
    old @spools[from].stitches == @spools[from].stitches + [@lanes[to][@lanes[to].size - 1].color]
  }

  claim every id, held in old @spools {
    (result and id == from) or @spools[id].stitches == held.stitches
  }

  color = @spools[from].unwind() else return false
  @lanes[to].push(Bead { color, trip })
  true
}

// Offers a lane's first bead to the needles, which take only the color that the pattern calls for.
pub fn Stock.knit<Trip>(edit self, from: Size) -> Bool {
  require from < @lanes.size
  spec wanted = old @pattern.get(@knitted.size)
  claim result == (old @lanes[from].size > 0 and wanted == old @lanes[from][0].color)
  claim @knitted.size == old @knitted.size + Int(result)

  if @lanes[from].is_empty() or @pattern.get(@knitted.size) != @lanes[from][0].color {
    return false
  }

  bead = @lanes[from].remove(0)
  @knitted.push(bead.color)
  true
}

// Knits a lane's last bead back onto the old sweater, so that cutting a thread loses nothing.
pub fn Stock.put_back<Trip>(edit self, from: Size) -> ignorable Bool {
  require from < @lanes.size
  claim result == (@has_begun and old @lanes[from].size > 0)

  if not @has_begun { return false }
  bead = @lanes[from].pop() else return false
  @sweater.push(bead.color)
  true
}

// Nobody is left with half a sweater: once unraveling has begun, the stitches that aren't knitted
// yet are always enough for the rest of the pattern.
pub proof fn yarn_never_runs_out<Trip>(stock: Stock<Trip>, color: Yarn) {
  spec unknitted = count_in(stock.sweater, color)
    + count_in_lanes(stock.lanes, color)
    + count_on_spools(stock.spools, color)
  claim if stock.has_begun {
    count_in(stock.pattern[stock.knitted.size..], color) <= unknitted
  }
}
