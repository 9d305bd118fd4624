// A holding spool, which is a stack of limited size.
import ./yarn { Tally, Yarn }

must only panic explicitly

pub const capacity = 2500

// The newest stitch is the last. `tally` saves searching a spool for a buried color.
pub type Spool { pub readonly stitches: List<Yarn> = [], tally: Tally = Tally.of([]) }
  claim @stitches.size <= capacity
  claim every color: Yarn { @tally.get(color) == @stitches.count(it => it == color) }

pub fn Spool.new() -> Spool {
  claim result.stitches == []

  Spool {}
}

pub fn Spool.holds(self, color: Yarn) -> Bool {
  claim result == @stitches.has(color)

  @tally.get(color) > 0
}

pub fn Spool.is_mixed(self) -> Bool {
  @stitches.last() is some(top) and @tally.get(top) < @stitches.size
}

// How many stitches would have to come off before one of this color could.
pub fn Spool.depth_of(self, color: Yarn) -> Int {
  claim 0 <= result <= @stitches.size and not @stitches[@stitches.size - result..].has(color)
  claim result == @stitches.size or @stitches[@stitches.size - 1 - result] == color

  @stitches.size - 1 - (@stitches.find_last_where(it => it == color) else -1)
}

// Returns false if the spool is full.
pub fn Spool.wind(edit self, stitch: Yarn) -> Bool {
  claim result == (old @stitches.size < capacity)
  claim @stitches == if result { old @stitches + [stitch] } else { old @stitches }

  if @stitches.size == capacity { return false }
  @stitches.push(stitch)
  @tally.add(stitch)
  true
}

// Gives back the newest stitch.
pub fn Spool.unwind(edit self) -> Yarn? {
  claim result == old @stitches.last()
  claim old @stitches == if result is some(stitch) { @stitches + [stitch] } else { @stitches }

  stitch = try @stitches.pop()
  @tally.remove(stitch)
  stitch
}

// Whatever a spool holds already, the stitch that has just gone on is the next to come off.
pub proof fn gives_back_the_newest(spool: Spool, stitch: Yarn) {
  claim spool.stitches.size == capacity or wound_and_unwound(spool, stitch) == stitch
}

spec fn wound_and_unwound(spool: Spool, stitch: Yarn) -> Yarn? {
  var used = spool
  _ = used.wind(stitch)
  used.unwind()
}

test "a spool gives back its stitches from the newest to the oldest" {
  var spool = Spool()
  expect spool.wind(:gold) and spool.wind(:sky) and spool.wind(:moss)
  expect [spool.unwind(), spool.unwind(), spool.unwind()] == [:moss, :sky, :gold]
  expect spool.unwind() is none
}

test "a spool takes 2,500 stitches and no more" {
  var spool = Spool()
  for _ in 0..2500 { expect spool.wind(:gold) }
  expect not spool.wind(:sky) and not spool.holds(:sky)
}
