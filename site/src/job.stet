// One old sweater, and the pattern that it's becoming. This file makes a job and runs its machine.
// Changes to its chart are in chart.stet, and Undo is in undoing.stet.
import extra/undo
import ./bench { Bench }
import ./colorway
import ./designs { Design }
import ./holdup { Holdup }
import ./layout { Layout }
import ./machine { Machine }
import ./piece
import ./scarf
import ./shortage
import ./stock { Account, is_enough }
import ./sweaters { Sweater }
import ./yarn { Tally, Yarn, count_in }

part chart, undoing

// The pattern is the chart, which is the new sweater's colors as they're painted, and then a scarf.
// `design` is the ready-made one that the chart started from, and each that's chosen is on a new
// `sheet`. `spare` is what's left over for the scarf. Like `accounts`, `first_unsupplied` and
// `best_colorway`, it follows from the pattern, but takes a while to count.
pub type Job {
  pub readonly sweater: Sweater,
  pub readonly design: Design,
  pub readonly sheet: Int = 0,
  pub readonly accounts: List<Account>,
  pub readonly spare: Tally,
  pub readonly first_unsupplied: [i32; yarn.color_count],
  pub readonly machine: Machine,
  pub readonly holdup: Holdup? = none,
  supply: Tally,
  best_colorway: List<Yarn>,
  history: undo.History<Draft> = undo.History.new(40),
}
  claim @machine.stock.original.size == 50_000 and @machine.stock.pattern.size == 50_000
  claim @supply.total() == 50_000 and every color: Yarn {
    @supply.get(color) == count_in(@machine.stock.original, color)
  }
  // The stored counts are never out of date.
  claim stock.are_accounts_of(@accounts, @machine.stock.original, @machine.stock.pattern)
  claim every color: Yarn {
    @spare.get(color) == max(@supply.get(color) - count_in(chart_of(@machine), color), 0)
  }
  claim shortage.marks_unsupplied(@first_unsupplied, chart_of(@machine), @supply)
  claim colorway.is_best(@best_colorway, chart_of(@machine), @supply)
  // A color is only short by as much as the chart makes it, and the scarf takes whatever is left.
  claim scarf.completes(@machine.stock.pattern, chart_of(@machine), @supply)
  // The holdup is never out of date, and it stays as it is for as long as it lasts.
  claim holdup.describes(@holdup, @machine)
  claim every method {
    @holdup?.kind != (old @holdup)?.kind or identical(@holdup, old @holdup)
  }

spec fn chart_of(works: Machine) -> [Yarn] {
  works.stock.pattern[..min(piece.new_size, works.stock.pattern.size)]
}

pub fn Job.new(
  pieces: Layout,
  sweater: Sweater,
  design: Design,
  chart: [Yarn],
  network: Bench,
) -> Job {
  proved require chart.size == piece.new_size
  claim result.chart() == chart and not result.machine.stock.has_begun
  claim identical(result.machine.bench, network) and result.sweater == sweater

  stitches = sweater.stitches(pieces.old_sweater)
  supply = Tally.of(stitches)
  works = Machine(stitches, scarf.add_to(chart, supply, pieces.chevrons), network)
  Job {
    sweater,
    design,
    accounts: works.stock.accounts(),
    spare: supply.less(Tally.of(chart)),
    first_unsupplied: shortage.first_unsupplied(chart, supply),
    machine: works,
    supply,
    best_colorway: colorway.best(chart, supply),
  }
}

pub fn Job.ready_made(pieces: Layout, sweater: Sweater, design: Design, network: Bench) -> Job {
  Job(pieces, sweater, design, design.stitches(pieces.new_sweater), network)
}

// The same pattern and the same bench, with a whole sweater to start on.
pub fn Job.again(self, pieces: Layout, sweater: Sweater) -> Job {
  claim result.chart() == @chart() and identical(result.machine.bench, @machine.bench)
  claim result.sweater == sweater and not result.machine.stock.has_begun

  Job {
    ..Job(pieces, sweater, @design, @chart(), @machine.bench),
    sheet: @sheet,
    history: @history,
  }
}

// Another design, which can be undone if it replaces a painting. A ready-made one isn't kept, or
// Hands-free would push every painting out of the history in the end.
pub fn Job.with_design(
  self,
  pieces: Layout,
  sweater: Sweater,
  design: Design,
  network: Bench,
) -> Job {
  var history = @history
  if @chart() != @design.stitches(pieces.new_sweater) { history.record(@draft()) }
  Job { ..Job.ready_made(pieces, sweater, design, network), sheet: @sheet + 1, history }
}

// ## The machine
// Only this module changes it, so that nothing changes the pattern behind the counts' back.

pub fn Job.begin(edit self) {
  claim @machine.stock.has_begun == not @is_short()

  @machine.begin()
}

pub fn Job.tick(edit self) {
  claim identical(@machine.bench, old @machine.bench)

  @machine.tick()
  holdup.update(edit @holdup, @machine)
}

pub fn Job.set_bench(edit self, take network: Bench) {
  proved require @machine.bench.agrees_with(network)

  @machine.set_bench(network)
  holdup.update(edit @holdup, @machine)
}

// Takes the advice, if there is any.
pub fn Job.mend(edit self) {
  claim @machine.bench.keeps(old @machine.bench)

  advice = @holdup?.advice else return
  advice.apply(edit @machine)
  holdup.update(edit @holdup, @machine)
}
