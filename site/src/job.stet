// One old sweater, and the pattern that it's becoming.
import extra/undo
import ./bench { Bench }
import ./designs { Design }
import ./layout { Layout }
import ./machine { Machine }
import ./piece
import ./scarf
import ./shortage
import ./stock { Account }
import ./sweaters { Sweater }
import ./yarn { Tally, Yarn }

// `design` is the one that the pattern started from. `spare` is what's left over for the scarf.
// Like `accounts` and `first_unsupplied`, it follows from the pattern, but takes a while to count.
pub type Job {
  pub readonly sweater: Sweater,
  pub readonly design: Design,
  pub readonly accounts: List<Account> = [],
  pub readonly spare: Tally = Tally.of([]),
  pub readonly first_unsupplied: [i32; yarn.color_count] = [0; yarn.color_count],
  pub machine: Machine,
  supply: Tally,
  history: undo.History<List<Yarn>> = undo.History.new(40),
}

// `colors` are the new sweater's.
pub fn Job.new(
  pieces: Layout,
  sweater: Sweater,
  design: Design,
  colors: [Yarn],
  network: Bench,
) -> Job {
  stitches = sweater.stitches(pieces.old_sweater)
  supply = Tally.of(stitches)
  pattern = scarf.add_to(colors, supply, pieces.chevrons)
  var made = Job { sweater, design, machine: Machine(stitches, pattern, network), supply }
  made.count()
  made
}

pub fn Job.ready_made(pieces: Layout, sweater: Sweater, design: Design, network: Bench) -> Job {
  Job(pieces, sweater, design, design.stitches(pieces.new_sweater), network)
}

// The same pattern and the same bench, with a whole sweater to start on.
pub fn Job.again(self, pieces: Layout, sweater: Sweater) -> Job {
  Job(pieces, sweater, @design, @colors(), @machine.bench)
}

fn Job.count(edit self) {
  @accounts = @machine.stock.accounts()
  @spare = @supply.less(Tally.of(@colors()))
  @first_unsupplied = shortage.first_unsupplied(@colors(), @supply)
}

// The new sweater's part of the pattern.
pub fn Job.colors(self) -> [Yarn] { @machine.stock.pattern[..piece.new_size] }

pub fn Job.is_short(self) -> Bool { @accounts.any(account => account.shortage() > 0) }

// The design can only change from here on.
pub fn Job.first_free_place(self) -> Int { min(@machine.orders.end, piece.new_size) }

pub fn Job.recolor(edit self, pieces: Layout, colors: [Yarn]) -> ignorable Bool {
  if not @machine.set_pattern(scarf.add_to(colors, @supply, pieces.chevrons)) { return false }
  @count()
  true
}

pub fn Job.make_do(edit self, pieces: Layout) {
  @remember()
  mended = shortage.make_do(@colors(), @supply)
  @recolor(pieces, mended)
}

// ## Undoing

// Call this before a change to the design.
pub fn Job.remember(edit self) { @history.record(@colors()) }

pub fn Job.can_undo(self) -> Bool { @history.can_undo() }

// Paint that has been knitted stays, and may have used yarn that the earlier design counted on.
pub fn Job.undo(edit self, pieces: Layout) {
  var earlier = copy @colors()
  if not @history.undo(edit earlier) { return }
  joined = @colors()[..@first_free_place()] + earlier[@first_free_place()..]
  @recolor(
    pieces,
    if @machine.stock.has_begun { shortage.make_do(joined, @supply) } else { joined },
  )
}
