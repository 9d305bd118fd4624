// The keyboard's pointer. The arrows move it and Space is its button, so it sends the same commands
// as a mouse. Whether that button is down is kept in surface.stet.
import shading { Vec2, vec2 }
import extra/gestures { Motion }
import ./bars
import ./desk { send }

// Its place is in pixels of the window. It's in the middle until it's first moved.
var place: Vec2? = none
pub var is_shown = false

pub type Action = move(Vec2) | zoom(F64) | press

pub fn action_of(event: KeyEvent) -> Action? {
  if event.ctrl or event.alt or event.meta { return none }
  stride: F32 = if event.shift { 1 } else { 10 }
  match event.key {
    "ArrowLeft" => :move(vec2(-stride, 0))
    "ArrowRight" => :move(vec2(stride, 0))
    "ArrowUp" => :move(vec2(0, -stride))
    "ArrowDown" => :move(vec2(0, stride))
    "+" | "=" => :zoom(1.5)
    "-" => :zoom(1.0 / 1.5)
    " " => :press
    else => none
  }
}

// Shows it where it was left, and returns that place.
pub fn show() -> ignorable Vec2 { put_at(last_place()) }

// Call this when the focus or another pointer has taken over.
pub fn hide() {
  if @is_shown { send(:withdraw) }
  @is_shown = false
}

pub fn move(step: Vec2) { put_at(last_place() + step) }

pub fn zoom(scale: F64) {
  at = show()
  send(:gesture(Motion { x: F64(at.x), y: F64(at.y), scale }))
  send(:move(at))
}

fn window_size() -> Vec2 {
  (width, height) = Window.size()
  vec2(F32(width), F32(height))
}

fn last_place() -> Vec2 { @place else window_size() / 2 }

// It stays between the bars, and the table slides by as much as it would have gone beyond them.
fn put_at(goal: Vec2) -> ignorable Vec2 {
  at = goal.min(window_size() - vec2(0, bars.heights.bottom)).max(vec2(0, bars.heights.top))
  (@place, @is_shown) = (at, true)
  beyond = goal - at
  send(:gesture(Motion { x: F64(at.x), y: F64(at.y), dx: F64(-beyond.x), dy: F64(-beyond.y) }))
  send(:move(at))
  at
}

pub view Crosshair() {
  if @is_shown and @place is some(at) {
    <div class="crosshair" style.left="{at.x}px" style.top="{at.y}px"></div>
    <p class="crosshair-keys">"The arrows move. Hold Space to press. + and − zoom."</p>
  }
}
