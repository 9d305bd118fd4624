// The canvas, which turns the events of the pointer and the keys into commands.
import browser
import shading { Vec2, vec2 }
import extra/gestures
import ./crosshair { Crosshair }
import ./desk { send }

// Who is pressing on the table.
type Presser =
  | nobody
  // Space is held, so the crosshair may be making a stroke or a thread.
  | keys
  // One finger is down, which may yet be the first of a pinch. It only presses where it landed
  // once it has moved or lifted alone.
  | landing(id: Int, pixel: Vec2)
  // The mouse or one finger has pressed, and may be making a stroke or a thread.
  | pointer(id: Int)
  // Whatever is down can only move the view: a pinch, what's left of one, or another button.
  | gesture

var presser = Presser.nobody

// This works out the motions that drag and zoom the view.
var pointers = gestures.Pointers.new()

// Call this once `pointers` has heard of the event.
fn let_go() {
  @presser = if @pointers.count() > 0 { :gesture } else { :nobody }
}

fn is_pointer_down() -> Bool { @presser is :landing(_, _) | :pointer(_) | :gesture }

// ## The mouse and fingers

// A stroke or a thread follows only the pointer that began it, which may be the keys'.
fn is_bystander(event: PointerEvent) -> Bool {
  match @presser {
    :nobody | :gesture => false
    :keys => true
    :landing(id, _) | :pointer(id) => id != event.id
  }
}

fn pixel_of(event: PointerEvent) -> Vec2 { vec2(F32(event.x), F32(event.y)) }

// A second finger starts a pinch, so the first lets go of whatever it had.
fn press(event: PointerEvent) {
  crosshair.hide()
  @pointers.press(event)
  if @pointers.count() > 1 or event.button != 0 {
    withdraw()
  } else if event.touch {
    @presser = :landing(event.id, pixel_of(event))
    send(:move(pixel_of(event)))
  } else {
    @presser = :pointer(event.id)
    send(:press(pixel_of(event)))
  }
}

fn press_landing() {
  :landing(id, pixel) = @presser else return
  @presser = :pointer(id)
  send(:press(pixel))
}

fn move(event: PointerEvent) {
  if is_bystander(event) { return }
  crosshair.hide()
  if @pointers.move(event) is some(motion) {
    press_landing()
    send(:gesture(motion))
  }

  // A finger that only trembles will press where it landed, so its mark has to stay there.
  if @pointers.count() <= 1 and @presser is not :landing(_, _) { send(:move(pixel_of(event))) }
}

fn lift(event: PointerEvent) {
  if is_bystander(event) { return }
  @pointers.lift(event)
  press_landing()
  let_go()
  send(:lift)
}

fn cancel(event: PointerEvent) {
  if is_bystander(event) { return }
  @pointers.cancel(event)
  withdraw()
}

fn withdraw() {
  let_go()
  send(:withdraw)
}

// ## The keys
// While the mouse or a finger is down, the crosshair's keys do nothing, and that takes two things.
// `hold_back` hears every key on the page, and stops the browser from using these on a list, a
// switch or a button that has the focus. It can't stop the canvas's own handlers, which have run by
// then, so `key_down` and `key_up` each check too.

pub fn hold_back(event: KeyEvent) {
  if is_pointer_down() and crosshair.action_of(event) is not none { event.prevent_default() }
}

fn key_down(event: KeyEvent) {
  if is_pointer_down() { return }
  asked = crosshair.action_of(event) else return
  match asked {
    :move(step) => crosshair.move(step)
    :zoom(scale) => crosshair.zoom(scale)
    :press => if not event.repeat { press_crosshair() }
  }

  event.prevent_default()
}

// If it's hidden, this only shows it, since nobody can tell what it would press.
fn press_crosshair() {
  was_shown = crosshair.is_shown
  at = crosshair.show()
  if not was_shown { return }
  @presser = :keys
  send(:press(at))
}

fn key_up(event: KeyEvent) {
  if is_pointer_down() { return }

  // It's Tab that has brought the focus here.
  if event.key == "Tab" { crosshair.show() }
  if event.key == " " and @presser is :keys {
    @presser = :nobody
    send(:lift)
  }
}

fn blur() {
  if @presser is :keys { @presser = :nobody }
  crosshair.hide()
}

pub view Surface(on.ready: HTMLCanvasElement) {
  <canvas
    role="application"
    tabindex="0"
    aria-label="A sweater unravels into beads, which run along threads and onto spools, and are knitted into a new one."
    on.mount={on.ready(element)}
    on.pointerdown={press(event)}
    on.pointermove={move(event)}
    on.pointerup={lift(event)}
    on.pointercancel={cancel(event)}
    // The browser's menu may keep the mouse's lift, and the keys would wait for that.
    on.contextmenu={if is_pointer_down() and not event.touch and not event.pen { cancel(event) }}
    on.pointerleave={if not is_bystander(event) { withdraw() }}
    on.wheel.prevent={send(:gesture(gestures.wheel(event, always_zooms: true)))}
    on.keydown={key_down(event)}
    on.keyup={key_up(event)}
    on.blur={blur()}
  ></canvas>
  <Crosshair/>
}
