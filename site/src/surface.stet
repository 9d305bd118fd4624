// The canvas, which turns the pointer's events into commands.
import browser
import shading { Vec2, vec2 }
import extra/gestures
import ./desk { send }

var pointers = gestures.Pointers.new()

fn pixel_of(event: PointerEvent) -> Vec2 { vec2(F32(event.x), F32(event.y)) }

// A second finger starts a pinch, so the first lets go of whatever it had.
fn press(event: PointerEvent) {
  @pointers.press(event)
  send(
    if @pointers.count() == 1 and event.button == 0 { :press(pixel_of(event)) } else { :withdraw }
  )
}

fn move(event: PointerEvent) {
  if @pointers.move(event) is some(motion) { send(:gesture(motion)) }
  if @pointers.count() <= 1 { send(:move(pixel_of(event))) }
}

pub view Surface(on.ready: HTMLCanvasElement) {
  <canvas
    role="img"
    aria-label="A sweater unravels into beads, which run along threads and onto spools, and are knitted into a new one."
    on.mount={on.ready(element)}
    on.pointerdown={press(event)}
    on.pointermove={move(event)}
    on.pointerup={
      @pointers.lift(event)
      send(:lift)
    }
    on.pointercancel={
      @pointers.cancel(event)
      send(:withdraw)
    }
    on.pointerleave={send(:withdraw)}
    on.wheel.prevent={send(:gesture(gestures.wheel(event, always_zooms: true)))}
  ></canvas>
}
