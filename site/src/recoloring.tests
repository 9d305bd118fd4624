// Fill and Swap.
import shading { Vec2, vec2 }
import test_tabs { BrowserTab, css, wait }
import extra/gestures { Motion }
import ./designs { Design }
import ./hand { Hand, Refusal }
import ./layout { Layout }
import ./report { Report }
import ./sweaters { Sweater }
import ./testing/jobs { fox_job }
import ./testing/places { forehead, low_moon, moon, night, stitch }
import ./testing/tabs {
  color_at, drag, has_green_dot, is_chosen, look, open_hands_free, open_table, pixels_at, point_at,
  status,
}
import ./testing/worlds {
  Square, fresh_table, knit_to_the_end, marked, message, move_to, paint, pause_at_first_stall,
  press_at, spare, square_of, table_with,
}
import ./world { Command, World }

const too_late = "That part is knitted, or its stitches are on their way."

fn at_first_stall() -> World {
  var state = fresh_table()
  pause_at_first_stall(edit state)
  expect state.job.machine.stock.knitted.size == 3396 and state.job.first_free_place() == 4796
  state
}

// What came of a press: how many stitches changed, or what was said.
type Outcome = changed(Int) | said(Text)

fn recolor(edit state: World, choice: Recoloring, color: Yarn, places: [Vec2]) -> Outcome {
  before = copy state.job.chart()
  state.obey(:choose_recoloring(choice))
  squares = paint(edit state, color, places) catch refusal {
    expect state.job.chart() == before
    state.obey(:lift)
    return :said(refusal.message())
  }

  :changed(squares.size)
}

fn color_of(state: World, at: Vec2) -> Yarn {
  state.job.chart()[state.layout.new_sweater.place_at(at) else panic("there's a stitch there")]
}

test "Fill recolors one patch, whatever it's dragged over, and is one step to undo" {
  var state = fresh_table()
  fox = copy state.job.chart()
  expect recolor(edit state, :fill, :sky, [moon, forehead]) == :changed(1602)
  expect spare(state) == [2131, 1427, 1482, 3386, 1373, 201]
  expect recolor(edit state, :fill, :sky, [moon]) == :changed(0)
  state.obey(:undo)
  expect state.job.chart() == fox and not Report.of(state).can_undo
}

test "before unraveling, Fill may leave the pattern short" {
  var state = fresh_table()
  cream = state.job.chart().map(color => color == :cream)
  expect recolor(edit state, :fill, :moss, [night]) == :changed(17_640)
  expect state.job.chart().map(color => color == :cream) == cream
  expect [stitch(105, 104), stitch(105, 143)].all(eye => color_of(state, eye) == :indigo)
  expect message(state) == "This pattern is short of 16,267 moss, so the pink stripes have no yarn."
}

test "Swap trades two colors, and a second Swap trades them back" {
  var state = fresh_table()
  fox = copy state.job.chart()
  expect recolor(edit state, :swap, :gold, [forehead]) == :changed(7988)
  expect color_of(state, forehead) == :gold and color_of(state, moon) == :madder
  expect spare(state) == [2131, 1427, 138, 3128, 1373, 1803]
  expect recolor(edit state, :swap, :gold, [moon]) == :changed(7988)
  expect state.job.chart() == fox

  state.obey(:undo)
  expect color_of(state, forehead) == :gold
  state.obey(:undo)
  expect state.job.chart() == fox and not Report.of(state).can_undo
}

test "a patch doesn't cross the gap between the body and a sleeve" {
  var state = fresh_table()
  state.obey(:choose_design(:stripes))
  before = copy state.job.chart()
  expect recolor(edit state, :fill, :gold, [stitch(190, 123)]) == :changed(946)
  for place, color in state.job.chart() {
    expect color == before[place] or (state.layout.new_position(place).x - 1552).abs() < 136
  }

  expect spare(state)[1] == 779 and spare(state)[3] == 1498 and Report.of(state).stage == :ready
}

test "once it has begun, what's ordered stays, and a press that would run short is refused" {
  var state = at_first_stall()
  fox = copy state.job.chart()
  expect recolor(edit state, :fill, :gold, [stitch(200, 123)]) == :said(too_late)
  expect recolor(edit state, :fill, :gold, [stitch(175, 112)]) == :changed(702)
  expect spare(state) == [2131, 1427, 1482, 1082, 1373, 2505]
  expect recolor(edit state, :swap, :gold, [forehead])
    == :said("That would leave the pattern short of 186 madder.")
  state.obey(:undo)
  expect state.job.chart() == fox and not Report.of(state).can_undo
}

test "a Swap during the knitting spares the hem, and the job is finished in the new colors" {
  set_time_limit(3m)
  var state = at_first_stall()
  fox = copy state.job.chart()
  expect recolor(edit state, :fill, :moss, [night])
    == :said("That would leave the pattern short of 16,267 moss.")
  expect not Report.of(state).can_undo
  expect recolor(edit state, :swap, :gold, [forehead]) == :changed(7610)
  expect state.job.chart()[..4796] == fox[..4796] and fox[..4796].has(:gold)
  expect spare(state) == [2131, 1427, 516, 2750, 1373, 1803]

  state.obey(:play_or_pause)
  knit_to_the_end(edit state)
  expect state.job.machine.stock.knitted[..40_000] == state.job.chart()
  expect color_of(state, forehead) == :gold and color_of(state, moon) == :madder
}

test "choosing Fill ends a stroke, and choosing a brush again doesn't turn a Fill into one" {
  var state = fresh_table()
  state.obey(:choose_color(:moss))
  if each(false, true) { state.obey(:choose_recoloring(:fill)) }
  press_at(edit state, moon)
  pressed = copy state.job.chart()
  state.obey(
    if state.hand.recoloring is none { :choose_recoloring(:fill) } else { :choose_width(:broad) }
  )
  move_to(edit state, night)
  expect state.job.chart() == pressed
}

test "dragging after a Fill doesn't move the table" {
  var state = fresh_table()
  state.camera.follow(state.camera.to_window(moon), vec2(0, 0), 4)
  view = state.camera.view()
  state.obey(:choose_recoloring(:fill))
  press_at(edit state, moon)
  state.obey(:gesture(Motion { x: 700.0, y: 400.0, dx: 50.0, dy: 50.0 }))
  expect state.camera.view() == view
}

test "with Fill chosen, the tools still work off the chart" {
  var state = fresh_table()
  state.obey(:choose_tool(:spool))
  expect recolor(edit state, :fill, :sky, [vec2(540, 850)]) == :changed(0)
  expect state.job.machine.bench.spool_ids().size == 6
}

test "a Fill may use the very last of a yarn, and letting go doesn't say that it has run out" {
  (pieces, lacking) = (Layout(), each(0, 1))
  var work = fox_job(pieces), held = Hand()

  // The moon's 1,602 stitches would leave 201 of sky.
  var colors = copy work.chart()
  indigo = List.filled_by(40_000, k => k).filter(place => colors[place] == :indigo)
  for place in indigo[..201 + lacking] { colors[place] = :sky }
  work.change_chart(pieces, colors)
  work.begin()

  held.choose_recoloring(:fill)
  held.brush.color = :sky
  if lacking == 0 {
    held.press(moon, edit work, pieces)
    expect work.spare.get(:sky) == 0
  } else {
    expect held.press(moon, edit work, pieces) fails Refusal.short(_)
    expect work.chart() == colors
  }

  expect held.lift(edit work) succeeds
}

// ## The mark

test "the mark is on the patch under the pointer, until that's pressed or the pointer leaves" {
  var state = fresh_table()
  state.obey(:choose_color(:sky))
  move_to(edit state, moon)
  expect marked(state).is_empty()
  state.obey(:choose_recoloring(:fill))
  expect marked(state).size == 1602
    and marked(state).all(it => color_of(state, it.middle()) == :gold)
  state.obey(each(Command.withdraw, :press(state.camera.to_window(moon)), :choose_width(:fine)))
  expect marked(state).is_empty()
}

test "the mark follows the table when that moves under a resting pointer" {
  var state = fresh_table()
  state.camera.follow(state.camera.to_window(moon), vec2(0, 0), 2)
  pixel = state.camera.to_window(moon)
  state.obey(:choose_recoloring(:fill))
  state.obey(:choose_color(:sky))
  state.obey(:move(pixel))
  shift = pixel - state.camera.to_window(forehead)
  state.obey(:gesture(Motion { x: F64(pixel.x), y: F64(pixel.y), dy: F64(shift.y) }))
  expect marked(state).size > 0 and marked(state).all(it => color_of(state, it.middle()) == :madder)
}

// ## A slow model of README.md's rules for Fill and Swap

// The stitches that can still change, by their rows and columns.
fn free_stitches(state: World) -> Map<Square, Yarn> {
  var free = Map<Square, Yarn>()
  for place in state.job.first_free_place()..40_000 {
    free[square_of(state, place)] = state.job.chart()[place]
  }

  free
}

// The chart that a press asks for, whether or not there's the yarn.
fn modeled(state: World, turn: Turn, pressed: Square) -> List<Yarn> {
  (choice, yarn) = (turn.choice, turn.yarn)
  var free = free_stitches(state)
  color = free.get(pressed) else yarn
  if choice == :swap {
    for _, edit it in free {
      it = if it == color { yarn } else if it == yarn { color } else { it }
    }
  } else if color != yarn {
    var next: List<Square> = [pressed], twins = List<Square>()
    while next.pop() is some(square) {
      if free.get(square) != color { continue }
      free[square] = yarn
      for (down, across) in [(-1, 0), (1, 0), (0, -1), (0, 1)] {
        next.push(Square { row: square.row + down, column: square.column + across })
      }

      if turn.is_mirrored { twins.push(Square { ..square, column: 247 - square.column }) }
    }

    for twin in twins {
      if free.has(twin) { free[twin] = yarn }
    }
  }

  List.filled_by(40_000, k => free.get(square_of(state, k)) else state.job.chart()[k])
}

type Row = Int where 1 <= it <= 218
type Column = Int where 1 <= it <= 246
type Seconds = Int where 0 <= it <= 3

data Turn {
  choice: Recoloring,
  yarn: Yarn,
  is_mirrored: Bool,
  row: Row,
  column: Column,
  seconds: Seconds,
}

test "any press does what the model says, and recolors just what was marked" (
  sweater: Sweater,
  design: Design,
  early: [Turn; 2],
  late: [Turn; 4],
) {
  set_time_limit(5m)
  var state = table_with(sweater, design)
  for turn in early { check_turn(edit state, turn) }
  if state.job.is_short() { state.obey(:make_do) }
  state.obey(:play_or_pause)
  state.obey(:set_pace(:racing))
  for turn in late {
    state.step(F32(turn.seconds))
    state.obey(:mend)
    check_turn(edit state, turn)
  }
}

fn check_turn(edit state: World, turn: Turn) {
  // Small numbers are drawn most often, so they're spread over the grid.
  pressed = Square {
    row: (turn.row * 37 + 150) % 218 + 1,
    column: (turn.column * 37 + 85) % 246 + 1,
  }

  (at, before) = (pressed.middle(), copy state.job.chart())
  wanted = modeled(state, turn, pressed)
  state.obey(:set_hands_free(true))
  state.obey(:choose_recoloring(turn.choice))
  state.obey(:choose_color(turn.yarn))
  state.obey(:set_mirror(turn.is_mirrored))
  move_to(edit state, at)
  expect (state.preview() else before) == wanted

  stock = copy state.job.machine.stock
  lacking = Yarn.all.map(
    color => (color, wanted.count(it => it == color) - stock.original.count(it => it == color))
  )
  is_fixed = List.filled_by(state.job.first_free_place(), k => square_of(state, k)).has(pressed)
  marks = marked(state)
  outcome = recolor(edit state, turn.choice, turn.yarn, [at, night])
  if is_fixed {
    expect outcome == :said(too_late)
  } else if stock.has_begun and lacking.first_where(it => it.1 > 0) is some((color, count)) {
    expect outcome
      == :said("That would leave the pattern short of {count.with_commas()} {color.name}.")
  } else {
    expect outcome == :changed(marks.size) and state.job.chart() == wanted
  }

  expect Report.of(state).is_hands_free == (state.job.chart() == before)
  state.obey(:set_hands_free(false))
  if state.job.chart() == before { return }
  var undone = copy state
  undone.obey(:undo)
  expect undone.job.chart() == before
}

// ## On the page

fn chosen(tab: BrowserTab) -> List<Text> {
  wait(100ms)
  labels: List<Text> = ["Fine brush", "Medium brush", "Broad brush", "Fill", "Swap"]
  labels.filter(label => is_chosen(tab, label))
}

test "one of the brushes, Fill and Swap is chosen at a time, whatever the yarn" with test_tabs {
  set_time_limit(10m)
  tab = open_table()
  expect chosen(tab) == ["Medium brush"]
  for label in ["Fill", "Swap", "Medium brush", "Swap", "Fine brush"] {
    tab.click(label)
    tab.click("Paint in sky")
    expect chosen(tab) == [label]
  }
}

test "the counts and the top bar follow a Fill at once, and the browser asks before it's lost"
    with test_tabs {
  set_time_limit(10m)
  tab = open_hands_free()
  tab.click("Fill")
  tab.click("Paint in moss")
  drag(tab, [night])
  expect status(tab) == "This pattern is short of 16,267 moss, so the pink stripes have no yarn."
  expect tab.texts(css(".skein.short")) == ["16,267 short"]
  expect tab.is_disabled("Unravel") and not tab.is_checked("Hands-free")
  tab.reload()
  expect tab.browser_messages() == ["Leave site?"]
}

test "a press that's refused or changes nothing is no step, and leaves Hands-free on"
    with test_tabs {
  set_time_limit(10m)
  tab = open_hands_free()
  tab.click("Unravel")
  tab.click("Fill")
  tab.click("Paint in gold")
  for at in [moon, stitch(5, 123), stitch(216, 123), night] { drag(tab, [at]) }
  expect tab.is_visible("That part is knitted, or its stitches are on their way.")
  expect tab.is_visible("That would leave the pattern short of 15,856 gold.")
  expect tab.is_checked("Hands-free") and tab.is_disabled("Undo")
  tab.reload()
  expect tab.browser_messages() == []
}

// Whether there's a green dot on the moon, on the rest of the moon and on the fox's forehead.
fn marks_shown(tab: BrowserTab) -> List<Bool> {
  look(tab)
  [moon, low_moon, forehead].map(at => has_green_dot(tab, at))
}

test "the stitches that a press would recolor are marked, in place of the brush's ring"
    with test_tabs {
  set_time_limit(10m)
  tab = open_table()
  tab.click("Paint in sky")
  tab.click("Fill")
  point_at(tab, moon)
  expect marks_shown(tab) == [true, false, false]

  scarf = List.filled_by(12, k => vec2(1320 + F32(k) * 7, 556))
  stripes = scarf.map(at => color_at(tab, at))
  drag(tab, [moon, forehead])

  // The glass's brass circle passes over the moon on its way back there.
  point_at(tab, moon)
  wait(1s)
  expect marks_shown(tab) == [false, false, false]
  expect pixels_at(tab, moon).all(seen => seen.b > seen.r + 20 and seen.b < 170)
  expect scarf.map(at => color_at(tab, at)) != stripes

  tab.click("Medium brush")
  point_at(tab, moon)
  look(tab)
  expect pixels_at(tab, moon).any(seen => seen.b > 200)

  tab.click("Undo")
  tab.click("Swap")
  tab.click("Paint in gold")
  point_at(tab, forehead)
  expect marks_shown(tab) == [true, true, true]
  tab.hover("Help")
  expect marks_shown(tab) == [false, false, false]
}
