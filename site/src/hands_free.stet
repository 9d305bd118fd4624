// Hands-free, which does whatever the world is waiting for, after giving the viewer time to see it.

// There are two chores of mending, so that a stall which takes a wait's place gets a countdown of
// its own.
pub table Chore | label: Str | delay: F32 {
  begin         | "Starting" | 3
  mend_wait     | "Mending"  | 5
  mend_stall    | "Mending"  | 5
  next_sweater  | "Next"     | 15
}

pub type HandsFree { chore: Chore? = none, waited: F32 = 0 }

pub fn HandsFree.new() -> HandsFree { HandsFree {} }

// Returns the chore once it has been waiting for long enough.
pub fn HandsFree.watch(edit self, chore: Chore?, seconds: F32) -> Chore? {
  @waited = if chore == @chore { @waited + seconds } else { 0 }
  @chore = chore
  if @waited >= (try chore).delay { @chore.take() } else { none }
}

pub fn HandsFree.countdown(self) -> Text? {
  chore = try @chore
  "{chore.label} in {(chore.delay - @waited).ceil().to_int_clamped()}"
}
