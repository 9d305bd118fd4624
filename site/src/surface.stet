// The canvas, which turns the pointer's events into commands.
import browser
import shading { Vec2, vec2 }
import ./desk { send }

fn pixel_of(event: PointerEvent) -> Vec2 { vec2(F32(event.x), F32(event.y)) }

pub view Surface(on.ready: HTMLCanvasElement) {
  <canvas
    role="img"
    aria-label="A sweater unravels into beads, which run along threads and onto spools, and are knitted into a new one."
    on.mount={on.ready(element)}
    on.pointerdown={if event.button == 0 { send(:press(pixel_of(event))) }}
    on.pointermove={send(:move(pixel_of(event)))}
    on.pointerup={send(:lift)}
    on.pointercancel={send(:withdraw)}
    on.pointerleave={send(:withdraw)}
  ></canvas>
}
