// The canvas, which turns the events of the pointer and the keys into commands.
import browser
import shading { Vec2, vec2 }
import extra/gestures
import ./crosshair { Crosshair }
import ./desk { send }

var pointers = gestures.Pointers.new()

// Where a finger has landed that may yet be the first of a pinch. It only presses there once it
// has moved or lifted alone.
var landing: Vec2? = none

fn pixel_of(event: PointerEvent) -> Vec2 { vec2(F32(event.x), F32(event.y)) }

// A second finger starts a pinch, so the first lets go of whatever it had.
fn press(event: PointerEvent) {
  crosshair.hide()
  @pointers.press(event)
  if @pointers.count() > 1 or event.button != 0 {
    withdraw()
  } else if event.touch {
    @landing = pixel_of(event)
    send(:move(pixel_of(event)))
  } else {
    send(:press(pixel_of(event)))
  }
}

fn press_landing() {
  if @landing.take() is some(pixel) { send(:press(pixel)) }
}

// A mouse that's nudged doesn't spoil a stroke that's being made with the keys.
fn move(event: PointerEvent) {
  if crosshair.is_down { return }
  crosshair.hide()
  if @pointers.move(event) is some(motion) {
    press_landing()
    send(:gesture(motion))
  }

  // A finger that only trembles will press where it landed, so its mark has to stay there.
  if @pointers.count() <= 1 and @landing is none { send(:move(pixel_of(event))) }
}

fn lift(event: PointerEvent) {
  @pointers.lift(event)
  press_landing()
  send(:lift)
}

fn withdraw() {
  @landing = none
  send(:withdraw)
}

pub view Surface(on.ready: HTMLCanvasElement) {
  <canvas
    role="application"
    tabindex="0"
    aria-label="A sweater unravels into beads, which run along threads and onto spools, and are knitted into a new one."
    on.mount={on.ready(element)}
    on.pointerdown={press(event)}
    on.pointermove={move(event)}
    on.pointerup={lift(event)}
    on.pointercancel={
      @pointers.cancel(event)
      withdraw()
    }
    on.pointerleave={withdraw()}
    on.wheel.prevent={send(:gesture(gestures.wheel(event, always_zooms: true)))}
    on.keydown={crosshair.key_down(event)}
    on.keyup={crosshair.key_up(event)}
    on.blur={crosshair.hide()}
  ></canvas>
  <Crosshair/>
}
