// All that's on the table, apart from how it's drawn. The page sends it commands and steps it.
import shading { Vec2, vec2 }
import extra/gestures { Motion }
import ./bench { Bench }
import ./brush { Width }
import ./camera { Camera }
import ./designs { Design }
import ./hand { Hand, Refusal, Tool }
import ./hands_free { Chore, HandsFree }
import ./job { Job }
import ./layout { Layout }
import ./loupe { Loupes }
import ./machine
import ./piece
import ./recoloring { Recoloring }
import ./sweaters { Sweater }
import ./yarn { Yarn }

pub table Pace | label: Str | factor: F32 {
  slow         | "¼×"       | 0.25
  steady       | "1×"       | 1
  quick        | "3×"       | 3
  racing       | "10×"      | 10
}

// The pointer's places are pixels of the window.
pub type Command =
  | play_or_pause
  | set_pace(Pace)
  | choose_sweater(Sweater)
  | choose_design(Design)
  | start_over
  | match_yarn
  | make_do
  | mend
  | next_sweater
  | set_hands_free(Bool)
  | undo
  | choose_tool(Tool)
  | choose_color(Yarn)
  | choose_width(Width)
  | choose_recoloring(Recoloring)
  | set_mirror(Bool)
  | press(Vec2)
  | move(Vec2)
  | lift
  | withdraw
  | gesture(Motion)

// `needles` is where the two needles cross, and `unspent` is the part of a tick that's left over
// from the last step. `pointer` is a pixel of the window, since the table can move under it.
pub type World {
  pub readonly layout: Layout,
  pub readonly job: Job,
  pub readonly hand: Hand = Hand(),
  pub readonly hands_free: HandsFree? = HandsFree(),
  pub readonly pace: Pace = :steady,
  pub readonly is_paused: Bool = false,
  pub readonly needles: Vec2 = vec2(1552, 494),
  pub readonly loupes: Loupes = Loupes {},
  pub readonly time: F32 = 0,
  pub camera: Camera = Camera(),
  pointer: Vec2? = none,
  job_number: Int = 0,
  unspent: F32 = 0,
}
  // A stall never takes the place of a shortage.
  claim @job.holdup is none or @job.machine.stock.has_begun
  // A new job is never paused.
  claim not @is_paused or @job.machine.stock.has_begun
  // A thread is never being drawn from something that has gone.
  claim @hand.is_on(@job.machine.bench)

pub fn World.new() -> World {
  pieces = Layout()
  World { job: Job.ready_made(pieces, :fair_isle, :fox, Bench.starter()), layout: pieces }
}

// This changes whenever the pattern, the bench or the old sweater's colors do.
pub fn World.revision(self) -> (Int, Int) { (@job_number, @job.machine.edits) }

// The chart that Fill or Swap would make, if the pointer were pressed where it is. The stitches
// that differ from the chart are marked.
pub fn World.preview(self) -> List<Yarn>? {
  if @hand.grip is :threading(_, _) { return none }
  @hand.preview(@job, @layout, @camera.to_table(try @pointer))
}

// Whether Fill or Swap is chosen, and the pointer rests on a pixel.
spec fn World.is_aimed_at(self, pixel: Vec2) -> Bool {
  @hand.recoloring is not none
    and @hand.grip is :open
    and @pointer is some(at)
    and identical(at, pixel)
}

// ## Commands

// Someone who changes anything has taken over, so Hands-free leaves it to them.
pub fn World.obey(edit self, command: Command) {
  // Turning Mirror on or off changes no stitch and no step for Undo, and leaves Hands-free alone.
  claim if command is :set_mirror(_) {
    identical(@job, old @job) and identical(@hands_free, old @hands_free)
  }

  // An Undo that lacks the yarn changes nothing at all.
  claim if command is :undo and fails Refusal.short(_) { identical(self, old self) }

  before = @revision()
  @carry_out(command)
  if @revision() != before { @hands_free = none }
}

fn World.carry_out(edit self, command: Command) {
  claim if command is :set_mirror(is_on) {
    @hand.brush.is_mirrored == is_on and identical(self, World { ..old self, hand: @hand })
  }

  claim if command is :undo and fails Refusal.short(_) { identical(self, old self) }

  match command {
    :play_or_pause => @play_or_pause()
    :set_pace(pace) => @pace = pace
    :choose_sweater(sweater) => @lay_out(@job.again(@layout, sweater))
    :choose_design(design) =>
      @lay_out(@job.with_design(@layout, @job.sweater, design, @job.machine.bench))
    :start_over => @lay_out(@job.again(@layout, @job.sweater))
    :match_yarn => @hand.match_yarn(edit @job, @layout)
    :make_do => @hand.make_do(edit @job, @layout)
    :mend => @job.mend()
    :next_sweater => @next_sweater()
    :set_hands_free(is_on) => @hands_free = if is_on { HandsFree() } else { none }
    :undo => @undo()
    :choose_tool(tool) => @hand.tool = tool
    :choose_color(color) => @hand.brush.color = color
    :choose_width(width) => @hand.choose_width(width)
    :choose_recoloring(chosen) => @hand.choose_recoloring(chosen)
    :set_mirror(is_on) => @hand.brush.is_mirrored = is_on
    :press(pixel) => @press(pixel)
    :move(pixel) => {
      @pointer = pixel
      @hand.move(@camera.to_table(pixel), edit @job, @layout)
    }
    :lift => @hand.lift(edit @job)
    :withdraw => {
      @pointer = none
      @hand.withdraw()
    }
    :gesture(motion) => @move_camera(motion)
  }
}

fn World.press(edit self, pixel: Vec2) {
  // A Fill or a Swap recolors exactly the stitches that were marked, or none if it's refused.
  claim if (old self).is_aimed_at(pixel) {
    @job.chart()
      == if succeeds and (old self).preview() is some(colors) { colors } else { (old @job).chart() }
  }

  @pointer = pixel
  @hand.press(@camera.to_table(pixel), edit @job, @layout)
}

// A drag only moves the table if the hand isn't holding anything.
fn World.move_camera(edit self, motion: Motion) {
  if @hand.grip is not :open { return }
  (pixel, shift) = (vec2(F32(motion.x), F32(motion.y)), vec2(F32(motion.dx), F32(motion.dy)))
  @camera.follow(pixel, shift, F32(motion.scale))
}

fn World.play_or_pause(edit self) {
  if @job.machine.stock.has_begun { @is_paused = not @is_paused } else { @job.begin() }
}

// Unless it lacks yarn, an undo ends the stroke that's being made, or the rest of that would have
// no step.
fn World.undo(edit self) {
  claim @job.is_undone_from(old @job, fails Refusal.short(_))
  claim identical(@job, old @job) or (succeeds and @job.chart() != (old @job).chart())

  if @job.replaced_painting(@layout) is some(restarted) {
    @lay_out(restarted)
    return
  }

  match @job.take_back_step(@layout) {
    :taken_back | :no_steps => @hand.drop_stroke()
    :too_late => {
      @hand.drop_stroke()
      fail Refusal.too_late
    }
    :short(account) => fail Refusal.short(account)
  }
}

// The advice is cleared away for the next sweater, unless someone has made the table their own.
fn World.next_sweater(edit self) {
  next = Sweater.all[(Int(@job.sweater) + 1) % Sweater.all.size]
  network = if @hand.has_rewired { @job.machine.bench } else { Bench.starter() }
  @lay_out(@job.with_design(@layout, next, next.design, network))
}

fn World.lay_out(edit self, take next: Job) {
  (@job, @is_paused) = (next, false)
  @hand.withdraw()
  @job_number += 1
}

// ## Time

pub fn World.step(edit self, seconds: F32) {
  claim (@job.holdup?.kind == :stall) == @job.machine.is_stalled()

  // Only things that pulse use the time, and an F32 would lose its precision after some hours.
  @time = shading.modulo(@time + seconds, 600)
  if not @is_paused {
    @unspent += seconds * F32(machine.ticks_a_second) * @pace.factor
  }

  while @unspent >= 1 {
    invariant @hand.is_on(@job.machine.bench)

    @job.tick()
    @unspent -= 1
  }

  @needles = @needles.mix(@needles_goal(), min(seconds * 4, 1))
  @loupes.step(@job.machine, @layout, @hand.at, seconds)
  @run_hands_free(seconds)
}

// What the world is waiting for someone to do.
fn World.chore(self) -> Chore? {
  if @job.machine.is_finished() { return :next_sweater }
  if not @job.machine.stock.has_begun {
    return if @job.is_short() { none } else { :begin }
  }

  held_up = try @job.holdup
  if held_up.advice is none or @is_paused { return none }
  if held_up.kind == :stall { :mend_stall } else { :mend_wait }
}

fn World.run_hands_free(edit self, seconds: F32) {
  waiting = @chore()
  due = if edit @hands_free is some(it) { it.watch(waiting, seconds) } else { none }
  match due {
    some(:begin) => @job.begin()
    some(:mend_wait | :mend_stall) => @job.mend()
    some(:next_sweater) => @next_sweater()
    none => {}
  }
}

// The needles lean toward the stitch that they're on, and are put down before and after.
fn World.needles_goal(self) -> Vec2 {
  middle = piece.new_outline.top_left.x + piece.new_outline.size().x / 2
  if not @job.machine.is_working() { return vec2(middle, 494) }
  working = @layout.new_position(@job.machine.stock.knitted.size)
  vec2(shading.mix(middle, working.x, 0.12), working.y)
}
