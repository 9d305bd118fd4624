// One old sweater, and the pattern that it's becoming.
import extra/undo
import ./bench { Bench }
import ./colorway
import ./designs { Design }
import ./layout { Layout }
import ./machine { Machine }
import ./piece
import ./scarf
import ./shortage
import ./stall { Advice, Mend }
import ./stock { Account, is_enough }
import ./sweaters { Sweater }
import ./yarn { Tally, Yarn, count_in }

// A wait gets advice once it has lasted this many ticks.
const long_wait = 60 * machine.ticks_a_second

// A chart that Undo can go back to, and the job that it was part of.
data Draft { chart: List<Yarn>, sweater: Sweater, design: Design, sheet: Int }
  where chart.size == piece.new_size

// The pattern is the chart, which is the new sweater's colors as they're painted, and then a scarf.
// `design` is the ready-made one that the chart started from, and each that's chosen is on a new
// `sheet`. `spare` is what's left over for the scarf. Like `accounts`, `first_unsupplied` and
// `best_colorway`, it follows from the pattern, but takes a while to count. `advice` is for a long
// wait.
pub type Job {
  pub readonly sweater: Sweater,
  pub readonly design: Design,
  pub readonly sheet: Int = 0,
  pub readonly accounts: List<Account>,
  pub readonly spare: Tally,
  pub readonly first_unsupplied: [i32; yarn.color_count],
  pub readonly machine: Machine,
  pub readonly advice: Advice? = none,
  supply: Tally,
  best_colorway: List<Yarn>,
  history: undo.History<Draft> = undo.History.new(40),
}
  claim @machine.stock.original.size == 50_000 and @machine.stock.pattern.size == 50_000
  claim @supply.total() == 50_000 and every color: Yarn {
    @supply.get(color) == count_in(@machine.stock.original, color)
  }
  // The stored counts are never out of date.
  claim stock.are_accounts_of(@accounts, @machine.stock.original, @machine.stock.pattern)
  claim every color: Yarn {
    @spare.get(color) == max(@supply.get(color) - count_in(chart_of(@machine), color), 0)
  }
  claim shortage.marks_unsupplied(@first_unsupplied, chart_of(@machine), @supply)
  claim colorway.is_best(@best_colorway, chart_of(@machine), @supply)
  // A color is only short by as much as the chart makes it, and the scarf takes whatever is left.
  claim scarf.completes(@machine.stock.pattern, chart_of(@machine), @supply)
  // There's advice from a minute on, unless the stitch is on its way or the table is full.
  claim (@advice is not none) == (needs_advice(@machine) and not @machine.bench.is_full())
  // It stays as it is for as long as there is any.
  claim every method {
    @advice is none or old @advice is none or identical(@advice, old @advice)
  }

fn needs_advice(works: Machine) -> Bool {
  works.waited() >= long_wait and not works.is_finished() and not works.is_next_on_its_way()
}

spec fn chart_of(works: Machine) -> [Yarn] {
  works.stock.pattern[..min(piece.new_size, works.stock.pattern.size)]
}

pub fn Job.new(
  pieces: Layout,
  sweater: Sweater,
  design: Design,
  chart: [Yarn],
  network: Bench,
) -> Job {
  proved require chart.size == piece.new_size
  claim result.chart() == chart and not result.machine.stock.has_begun
  claim identical(result.machine.bench, network) and result.sweater == sweater

  stitches = sweater.stitches(pieces.old_sweater)
  supply = Tally.of(stitches)
  works = Machine(stitches, scarf.add_to(chart, supply, pieces.chevrons), network)
  Job {
    sweater,
    design,
    accounts: works.stock.accounts(),
    spare: supply.less(Tally.of(chart)),
    first_unsupplied: shortage.first_unsupplied(chart, supply),
    machine: works,
    supply,
    best_colorway: colorway.best(chart, supply),
  }
}

pub fn Job.ready_made(pieces: Layout, sweater: Sweater, design: Design, network: Bench) -> Job {
  Job(pieces, sweater, design, design.stitches(pieces.new_sweater), network)
}

// The same pattern and the same bench, with a whole sweater to start on.
pub fn Job.again(self, pieces: Layout, sweater: Sweater) -> Job {
  claim result.chart() == @chart() and identical(result.machine.bench, @machine.bench)
  claim result.sweater == sweater and not result.machine.stock.has_begun

  Job {
    ..Job(pieces, sweater, @design, @chart(), @machine.bench),
    sheet: @sheet,
    history: @history,
  }
}

// Another design, which can be undone if it replaces a painting. A ready-made one isn't kept, or
// Hands-free would push every painting out of the history in the end.
pub fn Job.with_design(
  self,
  pieces: Layout,
  sweater: Sweater,
  design: Design,
  network: Bench,
) -> Job {
  var history = @history
  if @chart() != @design.stitches(pieces.new_sweater) { history.record(@draft_of(@chart())) }
  Job { ..Job.ready_made(pieces, sweater, design, network), sheet: @sheet + 1, history }
}

// ## The machine
// It's only changed from here, so that nothing changes the pattern behind the counts' back.

pub fn Job.begin(edit self) {
  claim @machine.stock.has_begun == not @is_short()

  @machine.begin()
}

pub fn Job.tick(edit self) {
  claim identical(@machine.bench, old @machine.bench)

  @machine.tick()
  if not needs_advice(@machine) {
    @advice = none
  } else if @machine.waited() == long_wait {
    @advice = stall.advise(@machine)
  }
}

pub fn Job.set_bench(edit self, take network: Bench) {
  proved require @machine.bench.agrees_with(network)

  @machine.set_bench(network)
  @advice = none
}

pub fn Job.mend(edit self, change: Mend) {
  claim @machine.bench.keeps(old @machine.bench)

  change.apply(edit @machine)
  @advice = none
}

// ## The chart

// The new sweater's part of the pattern.
pub fn Job.chart(self) -> [Yarn] { @machine.stock.pattern[..piece.new_size] }

pub fn Job.is_short(self) -> Bool {
  claim result == not is_enough(@machine.stock.original, @machine.stock.pattern)
  claim result == not is_enough(@machine.stock.original, @chart())

  @accounts.any(account => account.shortage() > 0)
}

// The account of the first color that another chart would be short of.
pub fn Job.first_shortage_in(self, chart: [Yarn]) -> Account? {
  claim (result is none) == is_enough(@machine.stock.original, chart)
  claim if result is some(account) {
    account.shortage()
      == count_in(chart, account.color) - count_in(@machine.stock.original, account.color)
      > 0
  }

  stock.accounts_for(@machine.stock.original, chart).first_where(it => it.shortage() > 0)
}

// The chart can only change from here on.
pub fn Job.first_free_place(self) -> Int {
  claim result
    == if @machine.stock.has_begun {
      min(@machine.stock.knitted.size + 1400, piece.new_size)
    } else {
      0
    }

  min(@machine.orders.end, piece.new_size)
}

// A change that the machine refused would be lost without a word, so each caller has to prove that
// it leaves the ordered stitches alone, and isn't short of yarn once unraveling has begun.
pub fn Job.set_chart(edit self, pieces: Layout, chart: [Yarn]) {
  proved require chart.size == piece.new_size
  proved require chart[..@first_free_place()] == @chart()[..@first_free_place()]
  proved require not @machine.stock.has_begun or is_enough(@machine.stock.original, chart)
  claim @chart() == chart

  // It's only refused once the needles have ordered some of the scarf, and then no color differs.
  if not @machine.set_pattern(scarf.add_to(chart, @supply, pieces.chevrons)) { return }
  @accounts = @machine.stock.accounts()
  @spare = @supply.less(Tally.of(chart))
  @best_colorway = colorway.best(chart, @supply)
  @first_unsupplied = shortage.first_unsupplied(chart, @supply)
}

pub fn Job.make_do(edit self, pieces: Layout) {
  claim not @is_short()

  // It changes just the stitches that the chart showed as having no yarn.
  claim every place, color in (old self).chart() {
    (@chart()[place] == color) == (place < (old @first_unsupplied)[Int(color)])
  }

  before = copy @chart()
  mended = shortage.make_do(@chart(), @supply)
  proof shortage.a_start_that_fits_is_supplied(@chart(), @supply, @first_free_place())
  @set_chart(pieces, mended)
  @remember(before)
}

// Whether the pattern is short, and another colorway would be less so.
pub fn Job.can_match_yarn(self) -> Bool {
  claim result == (@is_short() and colorway.in_colorway(@chart(), @best_colorway) != @chart())

  proof colorway.only_keeping_changes_nothing(@best_colorway, @chart(), @supply)
  @is_short() and @best_colorway != Yarn.all
}

// Gives the chart its best colorway, and returns false if that changes nothing.
pub fn Job.match_yarn(edit self, pieces: Layout) -> Bool {
  spec earlier = (old self).chart()
  claim if result { @chart() != earlier } else { identical(self, old self) }
  claim if (old self).is_short() {
    @chart() == colorway.in_colorway(earlier, old @best_colorway)
  }

  claim yarn.is_same_picture(earlier, @chart()) and identical(@machine.bench, old @machine.bench)

  // No colorway of the chart that it leaves is short of fewer stitches.
  claim colorway.is_least_short(@chart(), @supply)

  proof colorway.none_is_less_short(@best_colorway, @chart(), @supply)
  if not @can_match_yarn() { return false }

  before = copy @chart()
  @set_chart(pieces, colorway.dyed(before, @best_colorway))
  @remember(before)
}

// ## Undoing

// Call this after a change to the chart, with the colors from before it. It's only a step if they
// differ.
pub fn Job.remember(edit self, before: [Yarn]) -> ignorable Bool {
  if before == @chart() { return false }
  @history.record(@draft_of(before))
  true
}

fn Job.draft_of(self, chart: [Yarn]) -> Draft {
  Draft { chart, sweater: @sweater, design: @design, sheet: @sheet }
}

pub fn Job.can_undo(self) -> Bool { @history.can_undo() }

// A number of steps back. Unlike an Int in an `any`, it has no limit.
spec data Depth { count: Int }

// The chart that there was some steps ago, and the steps that came before it.
spec fn Job.rewound(self, count: Int) -> (Draft, undo.History<Draft>)? {
  if count <= 0 { return (@draft_of(@chart()), @history) }
  (later, steps) = try @rewound(count - 1)
  step_back(later, steps)
}

// Only claims use this, but a spec function can't make a call that edits.
fn step_back(later: Draft, history: undo.History<Draft>) -> (Draft, undo.History<Draft>)? {
  var earlier = later, steps = history
  if steps.undo(edit earlier) { (earlier, steps) } else { none }
}

// This chart, if each stitch that can still change had the color that it had some steps ago. It's
// none if that was on another sheet.
spec fn Job.taken_back(self, count: Int) -> [Yarn]? {
  (earlier, _) = try @rewound(count)
  if earlier.sheet != @sheet { return none }
  @chart()[..@first_free_place()] + earlier.chart[@first_free_place()..]
}

// Whether none of the latest steps would give a stitch that can still change another color.
spec fn Job.is_too_late_for(self, count: Int) -> Bool {
  every back in 1..=count { @taken_back(back) is some(chart) and chart == @chart() }
}

// Takes back the latest step that it isn't too late for, and returns false if there's none. Once
// unraveling has begun, it fails with the account of the first color that this would leave short.
pub fn Job.undo(edit self, pieces: Layout) -> ignorable Bool {
  spec before = old self
  spec held = before.machine.stock

  // A step is only used up if something is taken back.
  claim if succeeds and result { @chart() != before.chart() } else { identical(self, before) }

  // It takes that step whole, or not at all if there isn't the yarn. It never goes on to an older
  // one.
  claim every back: Depth {
    if back.count >= 1
        and before.is_too_late_for(back.count - 1)
        and before.taken_back(back.count) is some(chart)
        and chart != before.chart() {
      if held.has_begun and not is_enough(held.original, chart) {
        fails
      } else {
        succeeds and @chart() == chart
      }
    }
  }

  // Whatever it does, a stitch that it changes gets a color that it once had.
  claim @chart() == before.chart() or any back: Depth {
    before.rewound(back.count) is some((earlier, _)) and every place, color in @chart() {
      color == earlier.chart[place] or color == before.chart()[place]
    }
  }

  // A painting that was replaced comes back whole, so its job starts over.
  var steps = @history, earlier = @draft_of(@chart())
  spec var depth = Depth { count: 1 }
  if not steps.undo(edit earlier) {
    prove before.taken_back(depth.count) is none
    return false
  }

  prove identical(before.rewound(depth.count), some((earlier, steps)))
  if earlier.sheet != @sheet and earlier.chart != @chart() {
    prove before.taken_back(depth.count) is none
    restarted = Job(pieces, earlier.sweater, earlier.design, earlier.chart, @machine.bench)
    self = Job { ..restarted, sheet: earlier.sheet, history: steps }
    return true
  }

  // This stops at the start of the sheet, since going further would throw away what's painted on
  // it.
  fixed = @first_free_place()
  while earlier.sheet == @sheet {
    invariant identical(self, before)
      and depth.count >= 1
      and before.is_too_late_for(depth.count - 1)
    invariant identical(before.rewound(depth.count), some((earlier, steps)))

    chart = @chart()[..fixed] + earlier.chart[fixed..]
    prove before.taken_back(depth.count) is some(wanted) and wanted == chart
    if chart != @chart() {
      if @machine.stock.has_begun and @first_shortage_in(chart) is some(account) { fail account }
      @set_chart(pieces, chart)
      @history = steps
      return true
    }

    spec depth = Depth { count: depth.count + 1 }
    if not steps.undo(edit earlier) { break }
  }

  prove before.taken_back(depth.count) is none
  false
}
