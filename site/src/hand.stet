// What the pointer is doing on the table.
import shading { Vec2 }
import ./brush { Brush }
import ./job { Job }
import ./layout { Layout }

pub type Grip = open | painting

// `at` is where the pointer is on the table, if it's over it.
pub type Hand {
  pub brush: Brush = Brush {},
  pub readonly at: Vec2? = none,
  pub readonly grip: Grip = :open,
}

pub fn Hand.new() -> Hand { Hand {} }

pub fn Hand.press(edit self, at: Vec2, edit work: Job, pieces: Layout) {
  @at = at
  if not brush.is_on_chart(at) { return }
  @grip = :painting
  work.remember()
  @brush.stroke(edit work, pieces, at, at)
}

pub fn Hand.move(edit self, to: Vec2, edit work: Job, pieces: Layout) {
  from = replace(edit @at, to) else to
  if @grip is :painting { @brush.stroke(edit work, pieces, from, to) }
}

pub fn Hand.lift(edit self) { @grip = :open }

// Drops whatever was being done, as when the pointer leaves the table.
pub fn Hand.withdraw(edit self) { (@at, @grip) = (none, :open) }
