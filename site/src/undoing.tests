// Undo.
import shading { Vec2, vec2 }
import test_tabs { BrowserTab, wait }
import ./brush { Brush }
import ./designs { Design }
import ./hand { Refusal, Tool }
import ./layout { Layout }
import ./report { Report }
import ./shortage
import ./sweaters { Sweater }
import ./testing/jobs { fox_job, paint_band }
import ./testing/places { brow, hem, left_sleeve, moon, stitch }
import ./testing/tabs {
  Pointer, choices, drag, open_large_table, open_table, point_at, yarn_count, yarn_counts,
}
import ./testing/worlds { Choice, choose, differences, message, move_to, paint, press_at }
import ./world { Command, World }
import ./yarn { Tally, Yarn }

test "a click that paints nothing isn't a step to undo" {
  var state = World()
  fox = copy state.job.chart()
  paint(edit state, :moss, [brow])
  for _ in 0..40 { paint(edit state, :moss, [brow]) }
  state.obey(:undo)
  expect state.job.chart() == fox and not Report.of(state).can_undo
}

test "an undo passes over a stroke that's too late to take back" {
  var state = World()
  state.obey(:choose_width(:fine))
  paint(edit state, :sky, [brow])
  paint(edit state, :sky, [hem])
  spare = state.job.spare.get(:madder)
  state.obey(:play_or_pause)
  state.obey(:undo)
  expect state.job.spare.get(:madder) < spare
}

test "an undo that can change nothing says so, and keeps its step" {
  var state = World()
  state.obey(:choose_width(:fine))
  paint(edit state, :sky, [hem])
  state.obey(:play_or_pause)
  expect state.obey(:undo) fails Refusal.too_late
  expect Report.of(state).can_undo
}

test "a painting that another design replaces is brought back by Undo" {
  var state = World()
  paint(edit state, :moss, [brow])
  painting = copy state.job.chart()
  state.obey(each(Command.choose_design(:sunrise), :next_sweater))
  if each(false, true) {
    state.obey(:play_or_pause)
    state.step(10)
  }

  state.obey(:undo)
  expect state.job.chart() == painting
  expect state.job.sweater == :fair_isle and state.job.design == :fox
}

test "a painting that had to make do can be had again with a sweater that has the yarn" {
  var state = World()
  paint(edit state, :moss, [brow])
  painting = copy state.job.chart()
  commands: List<Command> = [:choose_sweater(:argyle), :make_do, :choose_sweater(:fair_isle), :undo]
  for command in commands { state.obey(command) }
  expect state.job.chart() == painting
}

test "making do can be undone, and starting over keeps the paint" {
  var state = World()
  state.obey(:choose_sweater(:argyle))
  fox = copy state.job.chart()
  state.obey(:make_do)
  mended = copy state.job.chart()
  state.obey(:undo)
  expect state.job.chart() == fox and Report.of(state).stage == :short

  state.obey(:make_do)
  state.obey(:start_over)
  expect state.job.chart() == mended and Report.of(state).stage == :ready
}

// With so few places, strokes often paint what has that color already.
type Place = Int where 0 <= it < 3

type Move = press(Yarn, Place) | drag_to(Place) | lift | make_do | undo

fn beside_brow(place: Place) -> Vec2 { brow + vec2(F32(place) * 8, 0) }

test "before unraveling, Undo goes back through the charts that there were, a stroke at a time" (
  moves: [Move; 12],
  is_short: Bool,
) {
  set_time_limit(3m)
  var state = World(), charts = List<List<Yarn>>(), is_same_stroke = false
  if is_short { state.obey(:choose_sweater(:argyle)) }
  for move in moves {
    before = copy state.job.chart()
    match move {
      :press(color, place) => {
        state.obey(:choose_color(color))
        press_at(edit state, beside_brow(place))
      }
      :drag_to(place) => move_to(edit state, beside_brow(place))
      :lift => state.obey(:lift)
      :make_do => {
        state.obey(:lift)
        state.obey(:make_do)
      }
      :undo => state.obey(:undo)
    }

    if move is not :drag_to(_) { is_same_stroke = false }
    if move is :undo {
      expect state.job.chart() == (charts.pop() else before)
    } else if state.job.chart() != before and not is_same_stroke {
      charts.push(before)
      is_same_stroke = true
    }

    expect Report.of(state).can_undo == not charts.is_empty()
  }
}

test "whatever is chosen after a painting is made, Undo leads back to it" (
  turns: [(Yarn?, Choice, Choice); 3],
) {
  set_time_limit(3m)
  var state = World(), paintings = List<(Design, List<Yarn>)>()
  state.obey(:set_hands_free(false))
  for k, (yarn, first, second) in turns {
    before = copy state.job.chart()
    if yarn is some(color) {
      _ = paint(edit state, color, [brow + vec2(F32(k) * 30, 0)]) catch Refusal(_) {}
    }

    if state.job.chart() != before { paintings.push((state.job.design, state.job.chart())) }
    for choice in [first, second] { choose(edit state, choice) }
  }

  // Starting over frees the stitches that the needles have reached.
  state.obey(:start_over)
  for (design, colors) in reverse paintings {
    while state.job.chart() != colors and Report.of(state).can_undo { state.obey(:undo) }
    expect state.job.chart() == colors and state.job.design == design
  }
}

test "Undo doesn't throw away a painting that it's too late to take back, to reach the one before" {
  var state = World()
  paint(edit state, :moss, [brow])
  state.obey(:next_sweater)
  state.obey(:choose_width(:fine))
  paint(edit state, :gold, [hem])
  painting = copy state.job.chart()
  state.obey(:play_or_pause)
  expect state.obey(:undo) fails Refusal.too_late
  expect state.job.chart() == painting
}

test "a painting is still there after Hands-free has fetched fifty more sweaters" {
  set_time_limit(3m)
  var state = World()
  paint(edit state, :moss, [brow])
  painting = copy state.job.chart()
  for _ in 0..50 { state.obey(:next_sweater) }
  state.obey(:undo)
  expect state.job.chart() == painting
}

// ## When yarn is lacking

// Undo has to be refused in these words, and leave everything as it was.
fn expect_refusal(edit state: World, words: Str) {
  state.obey(:set_hands_free(true))
  before = copy state
  expect state.obey(:undo) fails refusal and refusal.message() == words
  expect state.job == before.job and Report.of(state) == Report.of(before)
}

test "once it's unraveling, Make do can't be undone, and the painting before it is kept" {
  (has_spots, lacking) = each((true, "10,251"), (false, "10,425"))
  var state = World()
  state.obey(:set_mirror(true))
  if has_spots { paint(edit state, :madder, [left_sleeve]) }
  painting = copy state.job.chart()
  commands: List<Command> = [:choose_sweater(:icelandic), :make_do, :play_or_pause]
  for command in commands { state.obey(command) }
  for _ in 0..2 {
    expect_refusal(edit state, "That would leave the pattern short of {lacking} indigo.")
    expect Report.of(state).can_undo
  }

  state.obey(:start_over)
  state.obey(:undo)
  expect state.job.chart() == painting
  expect message(state)
    == "This pattern is short of {lacking} indigo, so the pink stripes have no yarn."
  state.obey(:choose_sweater(:fair_isle))
  expect state.job.spare.get(:madder) == if has_spots { 1288 } else { 1482 }
}

test "once it's unraveling, Match my yarn can't be undone" {
  var state = World()
  state.obey(:choose_recoloring(:swap))
  paint(edit state, :sky, [left_sleeve])
  state.obey(:match_yarn)
  state.obey(:play_or_pause)
  expect_refusal(edit state, "That would leave the pattern short of 13,204 sky.")
}

test "paint that the needles have reached stays, and the step before it is undone" {
  var state = World()
  fox = copy state.job.chart()
  paint(edit state, :madder, [left_sleeve])
  state.obey(:choose_width(:fine))
  paint(edit state, :gold, [stitch(217, 123)])
  painting = copy state.job.chart()
  state.obey(:play_or_pause)
  state.obey(:undo)
  expect painting[..1400] != fox[..1400] and state.job.chart() == painting[..1400] + fox[1400..]
  expect differences(state, painting).size == 97
  expect state.job.spare.get(:madder) == 1482 and not Report.of(state).can_undo
}

// The needles have reached the first of these from the start, and the second by the first stall.
const spots: List<Vec2> = [hem, stitch(202, 123), left_sleeve, brow]

type Spot = Int where 0 <= it < 4
type Change = dab(Yarn, Spot) | swap(Yarn, Spot) | sweater(Sweater) | match_yarn | make_do
type LateMove = dab(Yarn, Spot) | swap(Yarn, Spot) | knit | undo

// `charts` has the chart from before each step, as a model of Undo's own.
fn make(edit state: World, edit charts: List<List<Yarn>>, change: Change) {
  before = copy state.job.chart()
  state.obey(if change is :swap(_, _) { :choose_recoloring(:swap) } else { :choose_width(:fine) })
  match change {
    :dab(color, spot) | :swap(color, spot) => {
      _ = paint(edit state, color, [spots[spot]]) catch Refusal(_) {}
    }
    :sweater(sweater) => state.obey(:choose_sweater(sweater))
    :match_yarn => state.obey(:match_yarn)
    :make_do => state.obey(:make_do)
  }

  if state.job.chart() != before { charts.push(before) }
}

fn check_undo(edit state: World, edit charts: List<List<Yarn>>) {
  (now, stock) = (copy state.job.chart(), copy state.job.machine.stock)
  fixed = stock.knitted.size + 1400
  if charts.is_empty() { return }
  step = charts.find_last_where(chart => chart[fixed..] != now[fixed..]) else {
    expect_refusal(edit state, "That part is knitted, or its stitches are on their way.")
    return
  }

  wanted = now[..fixed] + charts[step][fixed..]
  for color in Yarn.all {
    lacking = wanted.count(it => it == color) - stock.original.count(it => it == color)
    if lacking <= 0 { continue }
    expect_refusal(
      edit state,
      "That would leave the pattern short of {lacking.with_commas()} {color.name}.",
    )
    return
  }

  state.obey(:undo)
  charts.truncate(step)
  expect state.job.chart() == wanted and Report.of(state).can_undo == not charts.is_empty()
}

test "once it's unraveling, Undo does what the model says, whatever was done before" (
  early: [Change; 4],
  late: [LateMove; 5],
) {
  set_time_limit(5m)
  var state = World(), charts = List<List<Yarn>>()
  for change in early[..] + [Change.make_do] { make(edit state, edit charts, change) }
  state.obey(:play_or_pause)
  for move in late[..] + [LateMove.undo, :undo] {
    match move {
      :dab(color, spot) => make(edit state, edit charts, :dab(color, spot))
      :swap(color, spot) => make(edit state, edit charts, :swap(color, spot))
      :knit => state.step(20)
      :undo => check_undo(edit state, edit charts)
    }
  }
}

// ## On a job by itself

test "painting can make a shortage before unraveling begins, and undoing it mends that" {
  pieces = Layout()
  var work = fox_job(pieces)
  paint_band(edit work, pieces)
  expect work.accounts[Int(Yarn.madder)].shortage() > 0
  expect work.take_back_step(pieces) == :taken_back
  expect work.chart() == fox_job(pieces).chart()
}

test "undoing leaves alone the paint that has been knitted" {
  pieces = Layout()
  var work = fox_job(pieces)
  Brush { color: :cream, width: :fine }.stroke(edit work, pieces, vec2(1460, 60), vec2(1460, 480))
  painted = copy work.chart()
  work.begin()
  work.tick()
  expect work.machine.stock.has_begun
  expect work.take_back_step(pieces) == :taken_back
  expect work.chart() == painted[..1400] + fox_job(pieces).chart()[1400..]
}

test "undoing is refused, if the knitted paint took yarn that the earlier chart needs" {
  pieces = Layout()
  var work = fox_job(pieces)
  (fox, spare) = (copy work.chart(), work.spare.get(:madder))

  // The fox's madder moves to the hem, where 2,000 more stitches of it are then knitted.
  in_hem = fox[..2000].count(color => color == :madder)
  painted = List.filled(2000, Yarn.madder)
    + fox[2000..].map(color => if color == :madder { Yarn.gold } else { color })
  work.change_chart(pieces, shortage.make_do(painted, Tally.of(work.machine.stock.original)))
  work.begin()
  while work.first_free_place() < 2000 {
    work.tick()
    work.mend()
  }

  before = copy work
  expect work.take_back_step(pieces) is :short(account)
    and account.color == :madder
    and account.shortage() == 2000 - in_hem - spare
  expect work == before
}

// ## On the page

test "an Undo that lacks the yarn says so, and can be pressed again" with test_tabs {
  set_time_limit(10m)
  tab = open_table()
  tab.click("Mirror")
  drag(tab, [left_sleeve])
  tab.type("Old sweater", "icelandic")
  for label in ["Make do", "Unravel"] {
    wait(100ms)
    tab.click(label)
  }

  spare = yarn_counts(tab)
  tab.click("Undo")
  wait(100ms)
  expect tab.is_visible("That would leave the pattern short of 10,251 indigo.")
  expect yarn_counts(tab) == spare and tab.is_enabled("Undo")
}

test "Undo goes back 40 steps, and no further" with test_tabs {
  set_time_limit(10m)
  tab = open_large_table()
  for k in 0..41 {
    tab.click(if k % 2 == 0 { "Paint in madder" } else { "Paint in gold" })
    drag(tab, [left_sleeve])
  }

  for _ in 0..40 {
    expect tab.is_enabled("Undo")
    tab.click("Undo")
    wait(100ms)
  }

  expect tab.is_disabled("Undo") and yarn_count(tab, :madder) == "1,385 spare"
  expect yarn_count(tab, :gold) == "1,784 spare"
}

test "Undo takes back a stroke, then brings back the painting that was replaced" with test_tabs {
  set_time_limit(10m)
  tab = open_large_table()
  drag(tab, [left_sleeve])
  tab.type("New design", "sheep")
  tab.click("Paint in gold")
  drag(tab, [left_sleeve])
  tab.type("Old sweater", "argyle")
  wait(100ms)
  expect yarn_count(tab, :gold) == "2,091 spare"

  undone: List<(Text, Text, Yarn, Text)> = [
    ("argyle", "sheep", :gold, "2,188 spare"),
    ("fair_isle", "fox", :madder, "1,385 spare"),
    ("fair_isle", "fox", :madder, "1,482 spare"),
  ]
  for (sweater, design, color, count) in undone {
    tab.click("Undo")
    wait(100ms)
    expect choices(tab) == (sweater, design) and yarn_count(tab, color) == count
  }

  expect tab.is_disabled("Undo")
}

// Presses Ctrl+Z after a press that has changed nothing, and then goes on with the drag.
fn undo_during_stroke(tab: BrowserTab, from: Vec2, to: Vec2, refusal: Str) {
  before = yarn_counts(tab)
  Pointer.mouse.press(tab, from)
  tab.press("ctrl+z")
  wait(100ms)
  expect tab.is_visible(refusal) and yarn_counts(tab) == before
  point_at(tab, to)
  Pointer.mouse.lift(tab)
  wait(100ms)
}

test "an Undo that lacks the yarn leaves a stroke alone" with test_tabs {
  set_time_limit(10m)
  tab = open_large_table()
  tab.type("Old sweater", "icelandic")
  for label in ["Make do", "Unravel", "Paint in cream"] {
    wait(100ms)
    tab.click(label)
  }

  before = yarn_counts(tab)
  expect yarn_count(tab, :cream) == "10,000 spare"
  refusal = "That would leave the pattern short of 10,425 indigo."
  undo_during_stroke(tab, stitch(120, 143), stitch(120, 123), refusal)
  expect yarn_count(tab, :cream) == "9,863 spare"
  tab.click("Undo")
  wait(100ms)
  expect yarn_counts(tab) == before
}

test "an Undo that's too late ends a stroke" with test_tabs {
  set_time_limit(10m)
  tab = open_large_table()
  for label in ["Fine brush", "Paint in gold"] { tab.click(label) }
  drag(tab, [stitch(217, 123)])
  for label in ["Unravel", "Medium brush", "Paint in madder"] { tab.click(label) }
  before = yarn_counts(tab)
  refusal = "That part is knitted, or its stitches are on their way."
  undo_during_stroke(tab, stitch(90, 123), moon, refusal)
  expect yarn_counts(tab) == before
}
