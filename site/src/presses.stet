// Sees that a press does what it was aimed at, once, where the browser's own clicks don't. It
// listens on the window, so it covers every button, including the dialog's and the notices'.
import browser

// A finger that strays further than this many pixels is scrolling or sliding, and not tapping.
const tap_reach = 15.0

data Point { x: F64, y: F64 }

data Press {
  from: Point,
  // The button that it landed on, until it strays.
  button: HTMLButtonElement?,
  // Whether another pointer has been down at the same time.
  has_company: Bool,
}

// The pointers that are down, by their ids.
var presses = Map<Int, Press>()

var has_clicked_for_finger = false

fn point_of(event: MouseEvent) -> Point { Point { x: event.client_x, y: event.client_y } }

fn distance(a: Point, b: Point) -> F64 { (a.x - b.x).hypot(a.y - b.y) }

fn covers(button: HTMLButtonElement, point: Point) -> Bool {
  box = button.get_bounding_client_rect()
  box.left <= point.x <= box.right and box.top <= point.y <= box.bottom
}

fn land(event: browser.PointerEvent) {
  button = event.target_element?.closest("button")
  @presses[event.pointer_id] = Press { from: point_of(event), button, has_company: false }
  if @presses.size == 1 { return }
  for _, edit press in @presses { press.has_company = true }
}

// A browser may give a finger to a button that it has just missed, so it needn't begin inside.
fn follow(event: browser.PointerEvent) {
  edit press = @presses.get(event.pointer_id) else return
  button = press.button else return
  now = point_of(event)
  has_slid_off = covers(button, press.from) and not covers(button, now)
  if has_slid_off or distance(press.from, now) > tap_reach { press.button = none }
}

// A browser makes no click from a tap if another finger was down, so this makes it.
fn lift(event: browser.PointerEvent) {
  follow(event)
  press = @presses.swap_remove(event.pointer_id) else return
  if event.pointer_type == "touch" and press.has_company and press.button is some(button) {
    @has_clicked_for_finger = true
    click(button)
  }
}

action click(button: HTMLButtonElement) {
  overlap if running

  await button.click()
}

// This follows a finger's lifting, and stops any click that the browser would have made as well.
fn end_touch(event: TouchEvent) {
  if @has_clicked_for_finger { event.prevent_default() }
  @has_clicked_for_finger = false
}

// The listeners last as long as the task that calls this.
pub fn listen() {
  window.on_pointerdown(event => land(event), capture: true)
  window.on_pointermove(event => follow(event), capture: true)
  window.on_pointerup(event => lift(event), capture: true)
  window.on_pointercancel(event => _ = @presses.swap_remove(event.pointer_id), capture: true)
  window.on_touchend(event => end_touch(event), capture: true)
}
