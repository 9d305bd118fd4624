// The canvas, which turns the events of the pointer and the keys into commands.
import browser
import shading { Vec2, vec2 }
import extra/gestures
import ./crosshair { Crosshair }
import ./desk { send }

var pointers = gestures.Pointers.new()

// Where a finger has landed that may yet be the first of a pinch. It only presses there once it
// has moved or lifted alone.
var landing: Vec2? = none

// The pointer that's down alone, and so may be making a stroke or a thread.
var holder_id: Int? = none

fn is_pressed() -> Bool { @pointers.count() > 0 }

// A stroke or a thread follows only the pointer that began it, which may be the keys'.
fn is_bystander(event: PointerEvent) -> Bool {
  crosshair.is_down or (@holder_id is some(id) and id != event.id)
}

// While the table is pressed, the crosshair's keys do nothing, wherever the focus is.
pub fn hold_back(event: KeyEvent) {
  if is_pressed() and crosshair.has_key(event) { event.prevent_default() }
}

fn pixel_of(event: PointerEvent) -> Vec2 { vec2(F32(event.x), F32(event.y)) }

// A second finger starts a pinch, so the first lets go of whatever it had.
fn press(event: PointerEvent) {
  crosshair.hide()
  @pointers.press(event)
  @holder_id = event.id
  if @pointers.count() > 1 or event.button != 0 {
    withdraw()
  } else if event.touch {
    @landing = pixel_of(event)
    send(:move(pixel_of(event)))
  } else {
    send(:press(pixel_of(event)))
  }
}

fn press_landing() {
  if @landing.take() is some(pixel) { send(:press(pixel)) }
}

fn move(event: PointerEvent) {
  if is_bystander(event) { return }
  crosshair.hide()
  if @pointers.move(event) is some(motion) {
    press_landing()
    send(:gesture(motion))
  }

  // A finger that only trembles will press where it landed, so its mark has to stay there.
  if @pointers.count() <= 1 and @landing is none { send(:move(pixel_of(event))) }
}

fn lift(event: PointerEvent) {
  if is_bystander(event) { return }
  @pointers.lift(event)
  @holder_id = none
  press_landing()
  send(:lift)
}

fn cancel(event: PointerEvent) {
  if is_bystander(event) { return }
  @pointers.cancel(event)
  withdraw()
}

fn withdraw() {
  (@landing, @holder_id) = (none, none)
  send(:withdraw)
}

pub view Surface(on.ready: HTMLCanvasElement) {
  <canvas
    role="application"
    tabindex="0"
    aria-label="A sweater unravels into beads, which run along threads and onto spools, and are knitted into a new one."
    on.mount={on.ready(element)}
    on.pointerdown={press(event)}
    on.pointermove={move(event)}
    on.pointerup={lift(event)}
    on.pointercancel={cancel(event)}
    // The browser's menu may keep the mouse's lift, and the keys would wait for that.
    on.contextmenu={if is_pressed() and not event.touch and not event.pen { cancel(event) }}
    on.pointerleave={if not is_bystander(event) { withdraw() }}
    on.wheel.prevent={send(:gesture(gestures.wheel(event, always_zooms: true)))}
    on.keydown={if not is_pressed() { crosshair.key_down(event) }}
    on.keyup={if not is_pressed() { crosshair.key_up(event) }}
    on.blur={crosshair.hide()}
  ></canvas>
  <Crosshair/>
}
