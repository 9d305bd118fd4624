// What a brush and a Fill do to a chart while Mirror is on.
import shading { Vec2, vec2 }
import test_tabs { BrowserTab, wait }
import ./brush { Width }
import ./designs { Design }
import ./hand { Refusal }
import ./report { Report }
import ./sweaters { Sweater }
import ./testing/places { forehead, left_sleeve, night, right_sleeve, stitch }
import ./testing/tabs {
  color_at, drag, has_green_dot, look, open_table, pixels_at, point_at, status, yarn_count,
}
import ./testing/worlds {
  Square, differences, fresh_table, knit_to_the_end, marked, message, move_to, paint,
  pause_at_first_stall, press_at, spare, square_of, table_with,
}
import ./world { Command, World }
import ./yarn { Yarn }

fn Square.twin(self) -> Square { Square { row: @row, column: 247 - @column } }

// How many of some stitches the medium brush would cover at a place.
fn count_near(squares: [Square], at: Vec2) -> Int {
  squares.count(square => (square.middle() - at).length() <= 11)
}

// ## The switch

test "turning Mirror on or off changes no stitch, is no step, and leaves Hands-free alone" {
  var state = World()
  expect not Report.of(state).brush.is_mirrored
  if each(false, true) { state.obey(:play_or_pause) }
  is_hands_free = each(false, true)
  state.obey(:set_hands_free(is_hands_free))
  fox = copy state.job.chart()
  for is_on in [true, false] {
    state.obey(:set_mirror(is_on))
    news = Report.of(state)
    expect news.brush.is_mirrored == is_on and state.job.chart() == fox
    expect news.is_hands_free == is_hands_free and not news.can_undo and not news.has_own_work
  }
}

test "Mirror stays on whatever else is chosen" {
  var state = table_with(:fair_isle, :fox, is_mirrored: true)
  paint(edit state, :madder, [left_sleeve])
  commands: List<Command> = [
    :next_sweater,
    :undo,
    :start_over,
    :choose_recoloring(:swap),
    :choose_width(:broad),
    :choose_tool(:snip),
  ]
  for command in commands {
    state.obey(command)
    expect Report.of(state).brush.is_mirrored
  }
}

// ## A brush

test "a dab paints both sleeves as one step, and only one once Mirror is off" {
  var state = table_with(:fair_isle, :fox, is_mirrored: true)
  fox = copy state.job.chart()
  changed = paint(edit state, :madder, [left_sleeve])
  expect changed.size == 194 and spare(state) == [2305, 1447, 1288, 1784, 1373, 1803]
  expect count_near(changed, left_sleeve) == 97 and count_near(changed, right_sleeve) == 97
  state.obey(:undo)
  expect state.job.chart() == fox and not Report.of(state).can_undo

  state.obey(:set_mirror(false))
  alone = paint(edit state, :madder, [left_sleeve])
  expect alone.size == 97 and count_near(alone, left_sleeve) == 97
}

test "the two sides may overlap, and the tip of the collar is painted alone" {
  var state = table_with(:fair_isle, :fox, is_mirrored: true)
  expect paint(edit state, :sky, [stitch(55, 122)]).size == 130
  expect spare(state) == [2131, 1427, 1482, 1914, 1373, 1673]
  tip = paint(edit state, :madder, [stitch(8, 155)])
  expect tip.size == 96
  expect count_near(tip, stitch(8, 155)) == 53 and count_near(tip, stitch(8, 92)) == 43
}

test "the tip of the collar isn't painted from the other side, where it has no twins" {
  var state = table_with(:fair_isle, :fox, is_mirrored: true)
  tip = paint(edit state, :madder, [stitch(8, 92)])
  expect tip.size == 86 and count_near(tip, stitch(8, 155)) == 43
}

test "a dab on what's the chosen yarn already still paints the twins" {
  var state = table_with(:argyle, :sheep, is_mirrored: true)
  before = spare(state)
  changed = paint(edit state, :gold, [stitch(45, 85)])
  expect changed.size == 97 and count_near(changed, stitch(45, 162)) == 97
  expect spare(state) == [before[0], 3231, before[2], 2091, before[4], 971]
}

test "a dab at the first stall paints both sleeves, and the job is finished with both spots" {
  set_time_limit(3m)
  var fresh = table_with(:fair_isle, :fox, is_mirrored: true), state = fresh_table()
  spots = paint(edit fresh, :madder, [left_sleeve])
  pause_at_first_stall(edit state)
  state.obey(:set_mirror(true))
  expect paint(edit state, :madder, [left_sleeve]) == spots and spots.size == 194

  state.obey(:play_or_pause)
  knit_to_the_end(edit state)
  expect state.job.machine.stock.knitted[..40_000] == fresh.job.chart()
}

// At the first stall, the needles have ordered row 187 up to its 73rd column, and the rows below.
test "in the row that's partly ordered, a brush paints whichever twins can still change" {
  var state = table_with(:fair_isle, :fox, is_mirrored: true)
  pause_at_first_stall(edit state)
  expect square_of(state, state.job.first_free_place()) == Square { row: 187, column: 74 }
  changed = paint(edit state, :madder, [stitch(187, each(65, 182))])
  expect changed.filter(square => square.row >= 187)
    == List.filled_by(11, k => Square { row: 187, column: 177 + k })
  expect changed.all(square => square.row == 187 or changed.has(square.twin()))
}

test "a brush that runs dry stops in the same row on both sides, and says so" {
  var state = table_with(:fair_isle, :fox, is_mirrored: true)
  state.obey(:play_or_pause)
  state.obey(:choose_width(:broad))
  fox = copy state.job.chart()
  expect paint(edit state, :sky, [stitch(140, 25), stitch(80, 40)]) fails Refusal.dry
  changed = differences(state, fox)
  expect changed.size == 1803 and spare(state)[5] == 0
  last_row = changed.map(square => square.row).min()
  expect changed.all(square => square.row == last_row or changed.has(square.twin()))
}

test "a stroke follows the switch when that's turned halfway, and is still one step" {
  var state = table_with(:fair_isle, :fox, is_mirrored: true)
  fox = copy state.job.chart()
  press_at(edit state, left_sleeve)
  state.obey(:set_mirror(false))
  move_to(edit state, night)
  changed = differences(state, fox)
  expect changed.count(square => square.column > 123) == 97 and changed.size > 400
  state.obey(:undo)
  expect state.job.chart() == fox and not Report.of(state).can_undo
}

// ## Fill and Swap

test "a Fill marks and recolors the twins of its patch, and doesn't spread from them" {
  var state = table_with(:argyle, :sheep, is_mirrored: true)
  sheep = copy state.job.chart()
  state.obey(:choose_recoloring(:fill))
  move_to(edit state, stitch(45, 85))
  both = marked(state)
  state.obey(:set_mirror(false))
  sun = marked(state)
  expect sun.size == 1235 and both.size == 2470
  expect sun.all(square => both.has(square) and both.has(square.twin()))

  state.obey(:set_mirror(true))
  expect paint(edit state, :madder, [stitch(45, 85)]) == both
  expect message(state) == "This pattern is short of 413 madder, so the pink stripes have no yarn."
  state.obey(:undo)
  expect state.job.chart() == sheep and not Report.of(state).can_undo
}

test "a Fill of one sleeve's stripe does the other's too, and can mend a shortage" {
  var state = table_with(:fair_isle, :stripes, is_mirrored: true)
  expect message(state).starts_with("This pattern is short of 167 cream,")
  state.obey(:choose_recoloring(:fill))
  changed = paint(edit state, :gold, [stitch(170, 20)])
  expect changed.size == 222
  expect changed.count(it => it.column < 50) == 111 and changed.count(it => it.column > 197) == 111
  expect spare(state)[1] == 55 and spare(state)[3] == 2222 and Report.of(state).stage == :ready
}

test "a Fill of what's the chosen yarn already does nothing, though its twins are another color" {
  var state = table_with(:argyle, :sheep, is_mirrored: true)
  state.obey(:choose_recoloring(:fill))
  expect paint(edit state, :gold, [stitch(45, 85)]) == [] and marked(state) == []
  expect not Report.of(state).can_undo
}

test "once it has begun, a Fill is refused if there's only yarn for one side" {
  var state = table_with(:argyle, :sheep, is_mirrored: true)
  sheep = copy state.job.chart()
  state.obey(:play_or_pause)
  state.obey(:choose_recoloring(:fill))
  _ = paint(edit state, :madder, [stitch(45, 85)]) catch refusal {
    expect refusal.message() == "That would leave the pattern short of 413 madder."
  }

  expect state.job.chart() == sheep and not Report.of(state).can_undo
  state.obey(:set_mirror(false))
  expect paint(edit state, :madder, [stitch(45, 85)]).size == 1235
}

test "in the row that's partly ordered, a Fill leaves the twins that can't change" {
  var state = table_with(:fair_isle, :fox, is_mirrored: true)
  pause_at_first_stall(edit state)
  paint(edit state, :madder, [stitch(187, 182)])
  state.obey(:choose_recoloring(:fill))
  changed = paint(edit state, :sky, [stitch(187, 182)])
  expect changed.filter(square => square.row >= 187)
    == List.filled_by(11, k => Square { row: 187, column: 177 + k })
  expect changed.has(Square { row: 186, column: 65 })
}

test "a Swap changes the same stitches as with Mirror off" {
  var state = table_with(:fair_isle, :fox, is_mirrored: true)
  state.obey(:choose_recoloring(:swap))
  changed = paint(edit state, :gold, [forehead])
  state.obey(:undo)
  state.obey(:set_mirror(false))
  expect changed.size == 7988 and paint(edit state, :gold, [forehead]) == changed
}

test "Swap, Match my yarn, Make do and Undo take no notice of Mirror on a lopsided chart" {
  var state = table_with(:fair_isle, :sheep, is_mirrored: true)
  state.obey(:set_mirror(false))
  paint(edit state, :madder, [left_sleeve])
  state.obey(:choose_recoloring(:swap))
  command =
    each(Command.press(state.camera.to_window(stitch(45, 85))), :match_yarn, :make_do, :undo)
  var plain = copy state
  plain.obey(command)
  expect plain.job.chart() != state.job.chart()
  state.obey(:set_mirror(true))
  state.obey(command)
  expect state.job.chart() == plain.job.chart()
}

// ## A slow model of README.md's rules for a stroke, with Mirror on or off

type Row = Int where 1 <= it <= 218
type Column = Int where 1 <= it <= 246
type Seconds = Int where 0 <= it <= 3

// A stroke runs along a row, a quarter of a stitch below and to the right of the stitches' middles.
// So the model can measure in whole quarters, and no stitch is on the brush's very rim, where
// rounding would decide.
data Sweep {
  is_mirrored: Bool,
  yarn: Yarn,
  width: Width,
  row: Row,
  from: Column,
  to: Column,
  seconds: Seconds,
}

// The chart that a stroke leaves. Its brush runs dry in the order of knitting.
fn modeled(state: World, sweep: Sweep, from: Square, to: Square) -> List<Yarn> {
  squares = List.filled_by(40_000, place => square_of(state, place))
  var colors = copy state.job.chart(), left = Int(state.job.spare.get(sweep.yarn))

  // The press paints before the drag does.
  for end in [from, to] {
    (low, high) = (min(from.column, end.column) * 4 + 1, max(from.column, end.column) * 4 + 1)
    passed = squares.filter(square => {
      down = (square.row - from.row) * 4 - 1
      across = square.column * 4 - (square.column * 4).clamp(low, high)
      F32(down * down + across * across) <= (sweep.width.radius * 2).powi(2)
    })

    wanted = Set.of(if sweep.is_mirrored { passed + passed.map(Square.twin) } else { passed })
    for place in state.job.first_free_place()..40_000 {
      is_dry = state.job.machine.stock.has_begun and left == 0
      if is_dry or colors[place] == sweep.yarn or not wanted.has(squares[place]) { continue }
      colors[place] = sweep.yarn
      left -= 1
    }
  }

  colors
}

test "any stroke does what the model says, with Mirror on or off, and is one step" (
  sweater: Sweater,
  design: Design,
  early: [Sweep; 2],
  late: [Sweep; 3],
) {
  set_time_limit(5m)
  var state = table_with(sweater, design, is_mirrored: true)
  for sweep in early { check_sweep(edit state, sweep) }
  state.obey(:make_do)
  state.obey(:play_or_pause)
  state.obey(:set_pace(:racing))
  for sweep in late {
    state.step(F32(sweep.seconds))
    state.obey(:mend)
    check_sweep(edit state, sweep)
  }
}

fn check_sweep(edit state: World, sweep: Sweep) {
  // Small numbers are drawn most often, so they're spread out. The press is always on the body.
  from = Square { row: sweep.row * 37 % 190 + 20, column: sweep.from * 37 % 120 + 64 }
  to = Square { row: from.row, column: sweep.to * 37 % 246 + 1 }
  (before, wanted) = (copy state.job.chart(), modeled(state, sweep, from, to))
  state.obey(:set_mirror(sweep.is_mirrored))
  state.obey(:choose_width(sweep.width))
  _ = paint(edit state, sweep.yarn, [from.middle() + 0.5, to.middle() + 0.5]) catch Refusal(_) {}
  expect state.job.chart() == wanted
  if wanted == before { return }
  var undone = copy state
  undone.obey(:undo)
  expect undone.job.chart() == before
}

// ## On the page

// Whether there's a pale line in the night above the moon, on the fox's forehead and in the trees.
fn line_shown(tab: BrowserTab, x: F32) -> List<Bool> {
  [stitch(30, 123), forehead, stitch(178, 123)].map(at => [-1, 1].any(aside => {
    seen = color_at(tab, vec2(x + F32(aside), at.y))
    min(seen.r, min(seen.g, seen.b)) > 130
  }))
}

// Whether a medium brush of madder has its ring on the left sleeve, and on the right.
fn rings_shown(tab: BrowserTab) -> List<Bool> {
  [left_sleeve, right_sleeve].map(
    at => [vec2(-11, 0), vec2(11, 0), vec2(0, -11), vec2(0, 11)].all(
      rim => pixels_at(tab, at + rim).any(seen => seen.r > 190 and seen.r > seen.g + 40)
    )
  )
}

fn spots_shown(tab: BrowserTab) -> List<Bool> {
  [left_sleeve, right_sleeve].map(at => color_at(tab, at)).map(seen => seen.r > seen.b + 40)
}

test "Mirror shows its line and both rings, and a dab paints both sleeves until it's turned off"
    with test_tabs {
  set_time_limit(10m)
  tab = open_table()
  expect not tab.is_checked("Mirror")
  tab.click("Mirror")
  point_at(tab, left_sleeve)
  look(tab)
  expect line_shown(tab, 1552) == [true, true, true] and tab.is_disabled("Undo")
  expect [1546, 1558].all(x => line_shown(tab, F32(x)) == [false, false, false])
  expect rings_shown(tab) == [true, true]

  drag(tab, [left_sleeve])
  look(tab)
  expect [Yarn.indigo, :cream, :madder].map(color => yarn_count(tab, color))
    == ["2,305 spare", "1,447 spare", "1,288 spare"]
  expect spots_shown(tab) == [true, true]
  tab.click("Undo")
  wait(100ms)
  expect yarn_count(tab, :madder) == "1,482 spare" and tab.is_disabled("Undo")

  tab.click("Mirror")
  drag(tab, [left_sleeve])
  look(tab)
  expect line_shown(tab, 1552) == [false, false, false] and rings_shown(tab) == [true, false]
  expect spots_shown(tab) == [true, false] and yarn_count(tab, :madder) == "1,385 spare"
}

test "Mirror stays on for another sweater and design, and a Fill's mark shows the twins"
    with test_tabs {
  set_time_limit(10m)
  (sun, twin, sky) = (stitch(45, 85), stitch(45, 162), stitch(100, 30))
  tab = open_table()
  tab.click("Mirror")
  tab.type("Old sweater", "argyle")
  tab.type("New design", "sheep")
  tab.click("Fill")
  point_at(tab, sun)
  look(tab)
  expect tab.is_checked("Mirror")
  expect [sun, twin, sky].map(at => has_green_dot(tab, at)) == [true, true, false]
  drag(tab, [sun])
  expect status(tab) == "This pattern is short of 413 madder, so the pink stripes have no yarn."
}

test "the browser doesn't ask before a reload if only Mirror was turned on, and it's then off"
    with test_tabs {
  set_time_limit(10m)
  tab = open_table()
  tab.click("Mirror")
  wait(100ms)
  tab.reload()
  wait(200ms)
  expect tab.browser_messages() == [] and not tab.is_checked("Mirror")
}
