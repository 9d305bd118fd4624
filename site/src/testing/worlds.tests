// Helpers for the tests that send commands to a World, with no page.
import shading { Vec2 }
import ../designs { Design }
import ../report { Report }
import ../sweaters { Sweater }
import ../world { World }
import ../yarn { Yarn }
import ./places { stitch }

// ## Setting up

// Fair Isle and Fox, as the page opens, but with Hands-free off.
pub fn fresh_table() -> World {
  var state = World()
  state.obey(:set_hands_free(false))
  state
}

// Mirror is set first, so it has to outlast the choices.
pub fn table_with(
  sweater: Sweater,
  design: Design,
  is_mirrored: Bool = false,
  makes_do: Bool = false,
) -> World {
  var state = fresh_table()
  state.obey(:set_mirror(is_mirrored))
  state.obey(:choose_sweater(sweater))
  state.obey(:choose_design(design))
  if makes_do { state.obey(:make_do) }
  state
}

// ## Letting time pass

pub fn run_for(edit state: World, seconds: Int) {
  for _ in 0..seconds * 4 { state.step(0.25) }
}

pub fn is_stalled(state: World) -> Bool { state.job.holdup?.kind == :stall }

pub fn run_to_stall(edit state: World) {
  while not is_stalled(state) { state.step(0.25) }
}

pub fn pause_at_first_stall(edit state: World) {
  state.obey(:play_or_pause)
  run_to_stall(edit state)
  state.obey(:play_or_pause)
}

// Takes all the advice as soon as it's shown.
pub fn knit_to_the_end(edit state: World) {
  while Report.of(state).stage != :finished {
    state.step(0.25)
    state.obey(:mend)
  }
}

// ## Choosing

// What can be done from the bars, other than undoing.
pub type Choice = sweater(Sweater) | design(Design) | start_over | next_sweater | make_do | knit

pub fn choose(edit state: World, choice: Choice) {
  state.obey(match choice {
    :sweater(sweater) => :choose_sweater(sweater)
    :design(design) => :choose_design(design)
    :start_over => :start_over
    :next_sweater => :next_sweater
    :make_do => :make_do
    :knit => :play_or_pause
  })

  state.step(1)
}

// ## The pointer

pub fn press_at(edit state: World, at: Vec2) { state.obey(:press(state.camera.to_window(at))) }

pub fn move_to(edit state: World, at: Vec2) { state.obey(:move(state.camera.to_window(at))) }

// Presses at the first of some places on the table, and lets go at the last.
pub fn press_and_lift(edit state: World, places: [Vec2]) {
  press_at(edit state, places[0])
  for at in places[1..] { move_to(edit state, at) }
  state.obey(:lift)
}

// Does that with a yarn, and returns the stitches that changed.
pub fn paint(edit state: World, color: Yarn, places: [Vec2]) -> ignorable List<Square> {
  before = copy state.job.chart()
  state.obey(:choose_color(color))
  press_and_lift(edit state, places)
  differences(state, before)
}

// ## Reading the chart

// A stitch's row and column, counted from 1 at the top left.
pub data Square { row: Int, column: Int }

pub fn Square.middle(self) -> Vec2 { stitch(@row, @column) }

pub fn square_of(state: World, place: Int) -> Square {
  cell = state.layout.new_sweater.cells[place]
  Square { row: Int(cell.row) + 1, column: Int(cell.column) + 1 }
}

// The stitches in which the chart differs from another.
pub fn differences(state: World, other: [Yarn]) -> List<Square> {
  List
    .filled_by(40_000, k => Int(k))
    .filter(place => state.job.chart()[place] != other[place])
    .map(place => square_of(state, place))
}

// The stitches that have the green dots of a Fill or a Swap.
pub fn marked(state: World) -> List<Square> { differences(state, state.preview() else return []) }

// ## Reading the bars

pub fn message(state: World) -> Text { Report.of(state).message() }

// The spare stitches of indigo, cream, madder, gold, moss and sky.
pub fn spare(state: World) -> List<Int> {
  Yarn.all.map(color => Int(Report.of(state).spare.get(color)))
}
