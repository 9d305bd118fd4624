// What Undo does to a job.
part of job

// A chart that Undo can go back to, and the job that it was part of.
data Draft { chart: List<Yarn>, sweater: Sweater, design: Design, sheet: Int }
  where chart.size == piece.new_size

fn Job.draft(self) -> Draft {
  Draft { chart: @chart(), sweater: @sweater, design: @design, sheet: @sheet }
}

pub fn Job.can_undo(self) -> Bool { @history.can_undo() }

// ## Bringing back a painting

// If Undo's latest step is the choice that replaced a painting, this is that painting's job. It
// comes back whole, so it starts over.
pub fn Job.replaced_painting(self, pieces: Layout) -> Job? {
  claim (result is not none)
    == (@rewound(1) is some((earlier, _)) and earlier.sheet != @sheet and earlier.chart != @chart())
  claim if result is some(restarted) {
    restarted.is_undone_from(self, false) and not restarted.machine.stock.has_begun
  }

  var steps = @history, earlier = @draft()
  if not steps.undo(edit earlier) or earlier.sheet == @sheet or earlier.chart == @chart() {
    return none
  }

  spec depth = Depth { count: 1 }
  prove @taken_back(depth.count) is none
  restarted = Job(pieces, earlier.sweater, earlier.design, earlier.chart, @machine.bench)
  Job { ..restarted, sheet: earlier.sheet, history: steps }
}

// ## Taking back a step

// `short` has the account of the first color that taking the step back would leave short.
pub type Outcome = taken_back | no_steps | too_late | short(Account)

// Takes back the latest step that it isn't too late for. It stops at the start of the sheet, since
// going further would throw away what's painted on it.
pub fn Job.take_back_step(edit self, pieces: Layout) -> Outcome {
  spec before = old self

  // A step is only used up if something is taken back.
  claim if result is :taken_back { @chart() != before.chart() } else { identical(self, before) }
  claim @is_undone_from(before, result is :short(_))

  var steps = @history, earlier = @draft()
  spec var depth = Depth { count: 1 }
  if not steps.undo(edit earlier) {
    prove before.taken_back(depth.count) is none
    return :no_steps
  }

  fixed = @first_free_place()
  while earlier.sheet == @sheet {
    invariant identical(self, before)
      and depth.count >= 1
      and before.is_too_late_for(depth.count - 1)
    invariant identical(before.rewound(depth.count), some((earlier, steps)))

    chart = @chart()[..fixed] + earlier.chart[fixed..]
    prove before.taken_back(depth.count) is some(wanted) and wanted == chart
    if chart != @chart() {
      if @machine.stock.has_begun and @first_shortage_in(chart) is some(account) {
        return :short(account)
      }

      @set_chart(pieces, chart)
      @history = steps
      return :taken_back
    }

    spec depth = Depth { count: depth.count + 1 }
    if not steps.undo(edit earlier) { break }
  }

  prove before.taken_back(depth.count) is none
  :too_late
}

// ## What Undo has to do

// Whether this is what an Undo leaves of a job, given whether it was refused for lack of yarn.
pub spec fn Job.is_undone_from(self, before: Job, is_refused: Bool) -> Bool {
  @has_taken_latest_step(before, is_refused) and @has_earlier_colors(before)
}

// It takes the latest step that it isn't too late for. It takes that whole, or not at all if there
// isn't the yarn, and never goes on to an older one.
spec fn Job.has_taken_latest_step(self, before: Job, is_refused: Bool) -> Bool {
  held = before.machine.stock
  every back: Depth {
    if back.count >= 1
        and before.is_too_late_for(back.count - 1)
        and before.taken_back(back.count) is some(chart)
        and chart != before.chart() {
      if held.has_begun and not is_enough(held.original, chart) {
        is_refused
      } else {
        not is_refused and @chart() == chart
      }
    }
  }
}

// Whatever it does, a stitch that it changes gets a color that it once had.
spec fn Job.has_earlier_colors(self, before: Job) -> Bool {
  @chart() == before.chart() or any back: Depth {
    before.rewound(back.count) is some((earlier, _)) and every place, color in @chart() {
      color == earlier.chart[place] or color == before.chart()[place]
    }
  }
}

// A number of steps back. Unlike an Int in an `any`, it has no limit.
spec data Depth { count: Int }

// The chart that there was some steps ago, and the steps that came before it.
spec fn Job.rewound(self, count: Int) -> (Draft, undo.History<Draft>)? {
  if count <= 0 { return (@draft(), @history) }
  (later, steps) = try @rewound(count - 1)
  step_back(later, steps)
}

// Only claims use this, but a spec function can't make a call that edits.
fn step_back(later: Draft, history: undo.History<Draft>) -> (Draft, undo.History<Draft>)? {
  var earlier = later, steps = history
  if steps.undo(edit earlier) { (earlier, steps) } else { none }
}

// This chart, if each stitch that can still change had the color that it had some steps ago. It's
// none if that was on another sheet.
spec fn Job.taken_back(self, count: Int) -> [Yarn]? {
  (earlier, _) = try @rewound(count)
  if earlier.sheet != @sheet { return none }
  @chart()[..@first_free_place()] + earlier.chart[@first_free_place()..]
}

// Whether none of the latest steps would give a stitch that can still change another color.
spec fn Job.is_too_late_for(self, count: Int) -> Bool {
  every back in 1..=count { @taken_back(back) is some(chart) and chart == @chart() }
}
