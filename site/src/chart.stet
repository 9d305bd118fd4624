// A job's chart: what it's short of, and the changes that can be made to it.
part of job

// The new sweater's part of the pattern.
pub fn Job.chart(self) -> [Yarn] { @machine.stock.pattern[..piece.new_size] }

pub fn Job.is_short(self) -> Bool {
  claim result == not is_enough(@machine.stock.original, @machine.stock.pattern)
  claim result == not is_enough(@machine.stock.original, @chart())

  @accounts.any(account => account.shortage() > 0)
}

// The account of the first color that another chart would be short of.
pub fn Job.first_shortage_in(self, chart: [Yarn]) -> Account? {
  claim (result is none) == is_enough(@machine.stock.original, chart)
  claim if result is some(account) {
    account.shortage()
      == count_in(chart, account.color) - count_in(@machine.stock.original, account.color)
      > 0
  }

  stock.accounts_for(@machine.stock.original, chart).first_where(it => it.shortage() > 0)
}

// The chart can only change from here on.
pub fn Job.first_free_place(self) -> Int {
  claim result
    == if @machine.stock.has_begun {
      min(@machine.stock.knitted.size + 1400, piece.new_size)
    } else {
      0
    }

  min(@machine.orders.end, piece.new_size)
}

// ## Changing it

// Every change comes through here, apart from Undo's own. If the chart differs, this records a step
// for Undo and returns true. The later moves of a stroke say `joins_last_step`.
pub fn Job.change_chart(
  edit self,
  pieces: Layout,
  chart: [Yarn],
  joins_last_step: Bool = false,
) -> ignorable Bool {
  proved require @can_take(chart)
  claim @chart() == chart and result == (chart != (old self).chart())

  is_changed = chart != @chart()
  if is_changed and not joins_last_step { @history.record(@draft()) }
  @set_chart(pieces, chart)
  is_changed
}

// A chart that the machine refused would be lost without a word, so each caller has to prove that
// it leaves the ordered stitches alone, and isn't short of yarn once unraveling has begun.
pub spec fn Job.can_take(self, chart: [Yarn]) -> Bool {
  chart.size == piece.new_size
    and chart[..@first_free_place()] == @chart()[..@first_free_place()]
    and (not @machine.stock.has_begun or is_enough(@machine.stock.original, chart))
}

fn Job.set_chart(edit self, pieces: Layout, chart: [Yarn]) {
  proved require @can_take(chart)
  claim @chart() == chart

  // It's only refused once the needles have ordered some of the scarf, and then no color differs.
  if not @machine.set_pattern(scarf.add_to(chart, @supply, pieces.chevrons)) { return }
  @accounts = @machine.stock.accounts()
  @spare = @supply.less(Tally.of(chart))
  @best_colorway = colorway.best(chart, @supply)
  @first_unsupplied = shortage.first_unsupplied(chart, @supply)
}

pub fn Job.make_do(edit self, pieces: Layout) {
  claim not @is_short()

  // It changes just the stitches that the chart showed as having no yarn.
  claim every place, color in (old self).chart() {
    (@chart()[place] == color) == (place < (old @first_unsupplied)[Int(color)])
  }

  mended = shortage.make_do(@chart(), @supply)
  proof shortage.a_start_that_fits_is_supplied(@chart(), @supply, @first_free_place())
  @change_chart(pieces, mended)
}

// Whether the pattern is short, and another colorway would be less so.
pub fn Job.can_match_yarn(self) -> Bool {
  claim result == (@is_short() and colorway.in_colorway(@chart(), @best_colorway) != @chart())

  proof colorway.only_keeping_changes_nothing(@best_colorway, @chart(), @supply)
  @is_short() and @best_colorway != Yarn.all
}

// Gives the chart its best colorway, and returns false if that changes nothing.
pub fn Job.match_yarn(edit self, pieces: Layout) -> Bool {
  spec earlier = (old self).chart()
  claim if result { @chart() != earlier } else { identical(self, old self) }
  claim if (old self).is_short() {
    @chart() == colorway.in_colorway(earlier, old @best_colorway)
  }

  claim yarn.is_same_picture(earlier, @chart()) and identical(@machine.bench, old @machine.bench)

  // No colorway of the chart that it leaves is short of fewer stitches.
  claim colorway.is_least_short(@chart(), @supply)

  proof colorway.none_is_less_short(@best_colorway, @chart(), @supply)
  if not @can_match_yarn() { return false }

  @change_chart(pieces, colorway.dyed(@chart(), @best_colorway))
}
