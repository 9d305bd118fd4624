// What the pointer is doing on the table.
import shading { Vec2 }
import ./bench { Bench, NodeId, ThreadId }
import ./brush { Brush, Width }
import ./job { Job }
import ./layout { Layout }
import ./recoloring { Recoloring }
import ./stock { Account }
import ./yarn { Yarn }

// The brush isn't one of these, since the pointer always paints when it's on the chart.
pub table Tool | label: Str | hint: Str {
  thread       | "Thread"   | "Drag from a ring or a spool. End on bare table to make a junction."
  spool        | "Spool"    | "Click the table to add a spool, which holds 2,500 stitches."
  snip         | "Snip"     | "Click something to remove it. Its stitches go back on the old sweater."
}

// Why something couldn't be done.
pub type Refusal = dry | too_late | short(Account) | no_room | no_thread | from_exit | fixed

pub fn Refusal.message(self) -> Text {
  match self {
    :dry => "That color has run out. Paint over some of it to get more."
    :too_late => "That part is knitted, or its stitches are on their way."
    :short(account) => "That would leave the pattern short of {account.shortfall()}."
    :no_room => "There's no room for that here."
    :no_thread => "That thread is there already, or the table can't take any more."
    :from_exit => "The silver ring only leads to the needles."
    :fixed => "The first and last rings have to stay."
  }
}

// A stroke `has_step` for Undo once it has changed a stitch. A press that's `spent` has done all
// that it will, though the pointer is still down.
pub type Grip = open | painting(has_step: Bool) | spent | threading(from: NodeId, path: List<Vec2>)

// `recoloring` is Fill or Swap, if one is chosen in place of a brush. It uses the brush's color,
// and a Fill is mirrored if the brush is.
// `at` is where the pointer is on the table, if it's over it. `has_painted` and `has_rewired` are
// whether it has ever changed a chart or a bench.
pub type Hand {
  pub tool: Tool = :thread,
  pub brush: Brush = Brush {},
  pub readonly recoloring: Recoloring? = none,
  pub readonly at: Vec2? = none,
  pub readonly grip: Grip = :open,
  pub readonly has_painted: Bool = false,
  pub readonly has_rewired: Bool = false,
}

// How far the pointer can be from something, and still be on it.
pub const reach: F32 = 12

pub fn Hand.new() -> Hand { Hand {} }

// Whether a bench has what a thread is being drawn from, if one is.
pub spec fn Hand.is_on(self, network: Bench) -> Bool {
  if @grip is :threading(from, _) { network.nodes.has(from) }
}

pub fn Hand.choose_width(edit self, width: Width) { (@brush.width, @recoloring) = (width, none) }

pub fn Hand.choose_recoloring(edit self, chosen: Recoloring) {
  @recoloring = chosen
  @end_stroke()
}

fn Hand.end_stroke(edit self) {
  if @grip is :painting(_) { @grip = :spent }
}

// A press can come with no lift since the last one, so it first drops whatever was held.
pub fn Hand.press(edit self, at: Vec2, edit work: Job, pieces: Layout) {
  claim @is_on(work.machine.bench)

  // Fill and Swap make the chart that was previewed, or else change no stitch.
  spec shown = (old self).preview(old work, pieces, at)
  claim if @recoloring is not none {
    work.chart() == if succeeds and shown is some(colors) { colors } else { (old work).chart() }
  }

  claim if @recoloring is not none and brush.is_on_chart(at) {
    fails == (old self).is_refused(old work, pieces, at)
  }

  (@at, @grip) = (at, :open)
  if brush.is_on_chart(at) and @recoloring is not none {
    @grip = :spent
    @fill_or_swap(edit work, pieces, at)
    return
  }

  if brush.is_on_chart(at) {
    if @brush.is_too_late(work, pieces, at) { fail Refusal.too_late }
    @grip = :painting(false)
    @paint(edit work, pieces, at, at)
    return
  }

  match @tool {
    :thread => {
      from = work.machine.bench.node_at(at, reach) else return
      if from == bench.exit { fail Refusal.from_exit }
      @grip = :threading(from, [at])
    }
    :spool => @add_spool(edit work, at)
    :snip => @snip(edit work, at)
  }
}

pub fn Hand.move(edit self, to: Vec2, edit work: Job, pieces: Layout) {
  from = replace(edit @at, to) else to
  if @grip is :painting(_) { @paint(edit work, pieces, from, to) }
  if edit @grip is :threading(_, path) { path.push(to) }
}

// A whole stroke is one step to undo, from when it first changes a stitch.
fn Hand.paint(edit self, edit work: Job, pieces: Layout, from: Vec2, to: Vec2) {
  has_step = @grip == :painting(true)
  if @brush.stroke(edit work, pieces, from, to, joins_last_step: has_step) {
    (@grip, @has_painted) = (:painting(true), true)
  }
}

// The chart that Fill or Swap would make of a press at a point, unless it would change nothing.
pub fn Hand.preview(self, work: Job, pieces: Layout, at: Vec2) -> List<Yarn>? {
  spec first_free = work.first_free_place()
  claim if @recoloring is some(how)
      and brush.is_on_chart(at)
      and pieces.new_sweater.place_at(at) is some(place)
      and place >= first_free
      and work.chart()[place] != @brush.color {
    result == how.applied(
      pieces.new_sweater,
      work.chart(),
      first_free,
      place,
      @brush.color,
      @brush.is_mirrored,
    )
  } else {
    result is none
  }

  if not brush.is_on_chart(at) { return none }
  chosen = try @recoloring
  (first, pressed) = (work.first_free_place(), try pieces.new_sweater.place_at(at))
  if pressed < first or work.chart()[pressed] == @brush.color { return none }
  chosen.applied(pieces.new_sweater, work.chart(), first, pressed, @brush.color, @brush.is_mirrored)
}

// Whether a Fill or a Swap is too late, or would run short of yarn once unraveling has begun.
spec fn Hand.is_refused(self, work: Job, pieces: Layout, at: Vec2) -> Bool {
  (pieces.new_sweater.place_at(at) is some(place) and place < work.first_free_place())
    or (work.machine.stock.has_begun
      and @preview(work, pieces, at) is some(colors)
      and not stock.is_enough(work.machine.stock.original, colors))
}

// Unlike a brush, this never stops halfway when the yarn runs out.
fn Hand.fill_or_swap(edit self, edit work: Job, pieces: Layout, at: Vec2) {
  spec shown = (old self).preview(old work, pieces, at)
  claim fails == (old self).is_refused(old work, pieces, at)
  claim if succeeds and shown is some(colors) {
    work.chart() == colors and @has_painted
  } else {
    identical(work, old work) and identical(self, old self)
  }

  pressed = pieces.new_sweater.place_at(at) else return
  if pressed < work.first_free_place() { fail Refusal.too_late }
  colors = @preview(work, pieces, at) else return
  if work.machine.stock.has_begun and work.first_shortage_in(colors) is some(account) {
    fail Refusal.short(account)
  }

  work.change_chart(pieces, colors)
  @has_painted = true
}

// This counts as painting. It ends a stroke, or the rest of that would be undone along with it.
pub fn Hand.match_yarn(edit self, edit work: Job, pieces: Layout) {
  claim if (old self).is_on(old work.machine.bench) { @is_on(work.machine.bench) }

  if not work.match_yarn(pieces) { return }
  @has_painted = true
  @end_stroke()
}

// This counts as painting too. It only changes a pattern that's short.
pub fn Hand.make_do(edit self, edit work: Job, pieces: Layout) {
  claim not work.is_short() and (@has_painted or identical(work, old work))

  if not work.is_short() { return }
  work.make_do(pieces)
  @has_painted = true
}

pub fn Hand.lift(edit self, edit work: Job) {
  match replace(edit @grip, :open) {
    :open | :spent => {}
    :painting(_) => if work.machine.stock.has_begun and work.spare.get(@brush.color) == 0 {
      fail Refusal.dry
    }
    :threading(from, path) => @finish_thread(edit work, from, path)
  }
}

// Drops whatever was being done, as when the pointer leaves the table.
pub fn Hand.withdraw(edit self) { (@at, @grip) = (none, :open) }

// The same, but only if that's a stroke.
pub fn Hand.drop_stroke(edit self) {
  if @grip is :painting(_) { @withdraw() }
}

// A thread that ends on bare table gets a new junction there.
fn Hand.finish_thread(edit self, edit work: Job, from: NodeId, path: [Vec2]) {
  end = path.last() else return
  var made = work.machine.bench
  to = made.node_at(end, reach) else made.add_node(:junction, end) else fail Refusal.no_room
  if to == from { return }
  between = path.filter(at => [from, to].all(id => not made.nodes[id].covers(at, reach)))
  if not made.join(from, to, between) { fail Refusal.no_thread }
  @rewire(edit work, made)
}

fn Hand.add_spool(edit self, edit work: Job, at: Vec2) {
  var made = work.machine.bench
  if not made.add_spool(at, made.feeder_for(at)) { fail Refusal.no_room }
  @rewire(edit work, made)
}

pub type Target = node(NodeId) | thread(ThreadId)

// What the snips would cut.
pub fn target_at(network: Bench, at: Vec2) -> Target? {
  if network.node_at(at, 0) is some(id) { return :node(id) }
  :thread(try network.thread_at(at, reach))
}

fn Hand.snip(edit self, edit work: Job, at: Vec2) {
  target = target_at(work.machine.bench, at) else return
  var made = work.machine.bench
  match target {
    :node(id) => if not made.remove_node(id) { fail Refusal.fixed }
    :thread(id) => made.remove_thread(id)
  }

  @rewire(edit work, made)
}

fn Hand.rewire(edit self, edit work: Job, take made: Bench) {
  proved require work.machine.bench.agrees_with(made)

  work.set_bench(made)
  @has_rewired = true
}
