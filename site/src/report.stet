// What the page's bars say about the world. It's small, so it can be kept in a var.
import shading { Vec2, vec2 }
import ./brush { Brush }
import ./designs { Design }
import ./hand { Tool }
import ./holdup { Holdup }
import ./machine
import ./piece
import ./recoloring { Recoloring }
import ./stock { Account }
import ./sweaters { Sweater }
import ./world { Pace, World }
import ./yarn { Tally, Yarn, count_in }

// A wait is told of once it has lasted this many ticks.
const noticeable_wait = 10 * machine.ticks_a_second

pub type Stage = short | ready | running | waiting(Yarn) | stalled(Holdup) | paused | finished

// Where the stitches are. These add up to the fifty thousand.
pub data Whereabouts { sweater: Int, threads: Int, spools: Int, knitted: Int }

spec fn Whereabouts.total(self) -> Int { @sweater + @threads + @spools + @knitted }

// A button for taking the advice, and its place in the window.
pub data Callout { label: Text, at: Vec2 }

pub data Report {
  stage: Stage,
  callout: Callout?,
  is_hands_free: Bool,
  countdown: Text?,
  pace: Pace,
  sweater: Sweater,
  design: Design,
  accounts: List<Account>,
  spare: Tally,
  tool: Tool,
  brush: Brush,
  recoloring: Recoloring?,
  can_paint: Bool,
  can_match_yarn: Bool,
  can_undo: Bool,
  has_own_work: Bool,
  whereabouts: Whereabouts,
}

pub fn Report.of(state: World) -> Report {
  spec works = state.job.machine
  spec held = works.stock

  // The counts are those of the stitches themselves.
  claim result.whereabouts.sweater == held.sweater.size
    and result.whereabouts.threads == held.lanes.sum(lane => lane.size)
    and result.whereabouts.spools == held.spools.sum(wound => wound.stitches.size)
    and result.whereabouts.knitted == held.knitted.size
  claim result.whereabouts.total() == 50_000
  claim stock.are_accounts_of(result.accounts, held.original, held.pattern)
  claim every color: Yarn {
    result.spare.get(color)
      == max(count_in(held.original, color) - count_in(state.job.chart(), color), 0)
  }

  // A shortage is shown exactly when there is one, and the sweater is then still whole.
  claim (result.stage is :short) == not stock.is_enough(held.original, held.pattern)
  claim if result.stage is :short | :ready { result.whereabouts.sweater == 50_000 }
  claim result.can_match_yarn == state.job.can_match_yarn()

  // Some stitch of the new sweater can still change, until the next 1,400 reach the last of them.
  claim result.can_paint == (result.whereabouts.knitted + 1400 < 40_000)

  // It only says that it's finished when not one stitch is left over.
  claim (result.stage is :finished) == (result.whereabouts.knitted == 50_000)
  claim if works.is_stalled() and not state.is_paused {
    result.stage is :stalled(shown) and identical(state.job.holdup, some(shown))
  }

  // It says that the needles are waiting from ten seconds on, unless they're paused or stalled.
  claim (result.stage is :waiting(_))
    == (works.is_working()
      and works.waited() >= 10 * 240
      and not state.is_paused
      and not works.is_stalled())
  claim if result.stage is :waiting(wanted) { held.pattern.get(held.knitted.size) == wanted }

  // From a minute on there's advice, unless their stitch is on its way or the table is full.
  claim (result.callout is not none)
    == if works.is_stalled() {
      state.job.holdup?.advice is not none
    } else {
      works.is_working()
        and works.waited() >= 60 * 240
        and not works.is_next_on_its_way()
        and not works.bench.is_full()
    }

  (work, stitches) = (state.job, state.job.machine.stock)
  Report {
    stage: stage_of(state),
    callout: callout_of(state),
    is_hands_free: state.hands_free is not none,
    countdown: state.hands_free?.countdown(),
    pace: state.pace,
    sweater: work.sweater,
    design: work.design,
    accounts: work.accounts,
    spare: work.spare,
    tool: state.hand.tool,
    brush: state.hand.brush,
    recoloring: state.hand.recoloring,
    can_paint: work.first_free_place() < piece.new_size,
    can_match_yarn: work.can_match_yarn(),
    can_undo: work.can_undo(),
    has_own_work: state.hand.has_painted or state.hand.has_rewired,
    whereabouts: Whereabouts {
      sweater: stitches.sweater.size,
      threads: stitches.lanes.sum(lane => lane.size),
      spools: stitches.spools.sum(held => held.stitches.size),
      knitted: stitches.knitted.size,
    },
  }
}

fn stage_of(state: World) -> Stage {
  works = state.job.machine
  if works.is_finished() { return :finished }
  if not state.is_paused and state.job.holdup is some(stuck) and stuck.kind == :stall {
    return :stalled(stuck)
  }

  if works.stock.has_begun {
    if state.is_paused { return :paused }
    return if works.waited() < noticeable_wait { :running } else { :waiting(works.wanted()) }
  }

  if state.job.is_short() { :short } else { :ready }
}

fn callout_of(state: World) -> Callout? {
  nodes = state.job.machine.bench.nodes
  (label, at) = match try state.job.holdup?.advice {
    :spool(_, at) => ("Add a spool", at)
    :shortcut(from, to) => ("Draw a shortcut", nodes[from].at.mix(nodes[to].at, 0.5) + vec2(0, 70))
  }

  Callout { label, at: state.camera.to_window(at) }
}

pub fn Report.message(self) -> Text {
  claim if @stage is :short { @names_every_shortage(result) }
  claim if @stage is :running { result.ends_with("You can still paint.") == @can_paint }

  match @stage {
    :short => "This pattern is short of {@shortages()}, so the pink stripes have no yarn."
    :ready => "There's enough of every color. Paint on the chart, or drag a thread from a ring."
    :running if @can_paint =>
      "Glowing stitches are wanted soon, and the rest wait on spools. You can still paint."
    :running => "Glowing stitches are wanted soon, and the rest wait on spools."
    :waiting(wanted) => "Waiting: the needles want {wanted.name}."
    :stalled(stuck) =>
      "Stalled: the needles want {stuck.wanted.name}, {explain(stuck)}.{last_resort(stuck)}"
    :paused => "Paused."
    :finished => "Finished: a sweater and a scarf, with not one stitch left over."
  }
}

// Whether some words give each color that's short, and how many stitches it lacks.
spec fn Report.names_every_shortage(self, words: Str) -> Bool {
  every account in @accounts {
    account.needed <= account.supply or words.contains(account.shortfall())
  }
}

fn Report.shortages(self) -> Text {
  claim @names_every_shortage(result)

  listed(@accounts.filter(account => account.shortage() > 0).map(Account.shortfall))
}

// "a", "a and b", or "a, b and c".
fn listed(entries: [Text]) -> Text {
  claim every entry in entries { result.contains(entry) }

  if entries.size <= 2 { return entries.join(" and ") }
  last = entries.size - 1
  "{entries[..last].join(", ")} and {entries[last]}"
}

fn explain(stuck: Holdup) -> Text {
  match stuck.cause {
    :cut_off => "which has no thread to them"
    :buried(depth) =>
      "which is buried under {depth.with_noun("stitch", "stitches")} with nowhere to go"
    :jammed(by) => "but the {by.name} ahead of it has nowhere to go"
    :unexplained => "which isn't getting through"
  }
}

fn last_resort(stuck: Holdup) -> Str {
  if stuck.advice is none { " The table is full, so snip something away." } else { "" }
}
