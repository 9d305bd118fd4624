// What the page's bars say about the world. It's small, so it can be kept in a var.
import ./brush { Brush }
import ./designs { Design }
import ./hand { Tool }
import ./stock { Account }
import ./sweaters { Sweater }
import ./world { Pace, World }
import ./yarn { Tally }

pub type Stage = short | ready | running | paused | finished

// Where the stitches are. These add up to the fifty thousand.
pub data Whereabouts { sweater: Int, threads: Int, spools: Int, knitted: Int }

pub data Report {
  stage: Stage,
  pace: Pace,
  sweater: Sweater,
  design: Design,
  accounts: List<Account>,
  spare: Tally,
  tool: Tool,
  brush: Brush,
  can_undo: Bool,
  whereabouts: Whereabouts,
}

pub fn Report.of(state: World) -> Report {
  (work, stitches) = (state.job, state.job.machine.stock)
  Report {
    stage: stage_of(state),
    pace: state.pace,
    sweater: work.sweater,
    design: work.design,
    accounts: work.accounts,
    spare: work.spare,
    tool: state.hand.tool,
    brush: state.hand.brush,
    can_undo: work.can_undo(),
    whereabouts: Whereabouts {
      sweater: stitches.sweater.size,
      threads: stitches.lanes.sum(lane => lane.size),
      spools: stitches.spools.sum(held => held.stitches.size),
      knitted: stitches.knitted.size,
    },
  }
}

fn stage_of(state: World) -> Stage {
  works = state.job.machine
  if works.is_finished() { return :finished }
  if works.stock.has_begun {
    return if state.is_paused { :paused } else { :running }
  }

  if state.job.accounts.any(account => account.shortage() > 0) { :short } else { :ready }
}

pub fn Report.message(self) -> Text {
  match @stage {
    :short => "This pattern is short of {@shortages()}, so the pink stripes have no yarn."
    :ready => "There's enough of every color, and what's left over makes a scarf."
    :running =>
      "Junctions send the glowing stitches to the needles, and the rest to wait on spools."
    :paused => "Paused."
    :finished => "Finished: a sweater and a scarf, with not one stitch left over."
  }
}

fn Report.shortages(self) -> Text {
  @accounts
    .filter(account => account.shortage() > 0)
    .map(account => "{account.shortage().with_commas()} {account.color.name}")
    .join(" and ")
}
