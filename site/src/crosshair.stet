// The keyboard's pointer. The arrows move it and Space is its button, so it sends the same commands
// as a mouse.
import shading { Vec2, vec2 }
import extra/gestures { Motion }
import ./bars
import ./desk { send }

// Its place is in pixels of the window. It's in the middle until it's first moved.
var place: Vec2? = none
var is_shown = false
pub var is_down = false

type Action = move(Vec2) | zoom(F64) | press

fn action_of(event: KeyEvent) -> Action? {
  if event.ctrl or event.alt or event.meta { return none }
  stride: F32 = if event.shift { 1 } else { 10 }
  match event.key {
    "ArrowLeft" => :move(vec2(-stride, 0))
    "ArrowRight" => :move(vec2(stride, 0))
    "ArrowUp" => :move(vec2(0, -stride))
    "ArrowDown" => :move(vec2(0, stride))
    "+" | "=" => :zoom(1.5)
    "-" => :zoom(1.0 / 1.5)
    " " => :press
    else => none
  }
}

pub fn has_key(event: KeyEvent) -> Bool { action_of(event) is not none }

pub fn key_down(event: KeyEvent) {
  asked = action_of(event) else return
  match asked {
    :move(step) => move(step)
    :zoom(scale) => zoom(scale)
    :press => if not event.repeat { press() }
  }

  event.prevent_default()
}

pub fn key_up(event: KeyEvent) {
  // It's Tab that has brought the focus here.
  if event.key == "Tab" { move(Vec2.zero()) }
  if event.key == " " and replace(edit @is_down, false) { send(:lift) }
}

// Call this when the focus or another pointer has taken over.
pub fn hide() {
  if @is_shown { send(:withdraw) }
  (@is_shown, @is_down) = (false, false)
}

// It stays between the bars, and the table slides by as much as it would have gone beyond them.
fn move(step: Vec2) -> ignorable Vec2 {
  (width, height) = Window.size()
  window = vec2(F32(width), F32(height))
  goal = (@place else window / 2) + step
  at = goal.min(window - vec2(0, bars.heights.bottom)).max(vec2(0, bars.heights.top))
  (@place, @is_shown) = (at, true)
  beyond = goal - at
  send(:gesture(Motion { x: F64(at.x), y: F64(at.y), dx: F64(-beyond.x), dy: F64(-beyond.y) }))
  send(:move(at))
  at
}

fn zoom(scale: F64) {
  at = move(Vec2.zero())
  send(:gesture(Motion { x: F64(at.x), y: F64(at.y), scale }))
  send(:move(at))
}

// If it's hidden, this only shows it, since nobody can tell what it would press.
fn press() {
  @is_down = @is_shown
  at = move(Vec2.zero())
  if @is_down { send(:press(at)) }
}

pub view Crosshair() {
  if @is_shown and @place is some(at) {
    <div class="crosshair" style.left="{at.x}px" style.top="{at.y}px"></div>
    <p class="crosshair-keys">"The arrows move. Hold Space to press. + and − zoom."</p>
  }
}
