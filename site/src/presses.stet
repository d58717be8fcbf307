// Sees that a press does what it was aimed at, once, where the browser's own clicks don't. It
// listens on the window, so it covers every button, including the dialog's and the notices'.
import browser

// A finger that strays further than this many pixels is scrolling or sliding, and not tapping.
const tap_reach = 15.0

// The halves of a double press are this close, in pixels and in time.
const same_spot = 30.0
const double_press_time = 500ms

data Point { x: F64, y: F64 }

data Press {
  from: Point,
  // The button that it landed on, until it strays.
  button: HTMLButtonElement?,
  // Whether another pointer has been down at the same time.
  has_company: Bool = false,
  is_ignored: Bool,
}

// The pointers that are down, by their ids.
var presses = Map<Int, Press>()

// Whether to stop the browser's click for the pointer that lifted last, should it make one.
var stops_click = false

// The buttons that have just been pressed, and where, oldest first.
var first_halves = List<(HTMLButtonElement, Point)>()

fn point_of(event: MouseEvent) -> Point { Point { x: event.client_x, y: event.client_y } }

fn distance(a: Point, b: Point) -> F64 { (a.x - b.x).hypot(a.y - b.y) }

fn covers(button: HTMLButtonElement, point: Point) -> Bool {
  box = button.get_bounding_client_rect()
  box.left <= point.x <= box.right and box.top <= point.y <= box.bottom
}

fn ignore(event: Event) {
  event.prevent_default()
  event.stop_propagation()
}

// Whether this is the second half of a double press on a button that has since gone, or is behind
// the dialog. It wasn't aimed at whatever is there now.
fn has_lost_its_button(event: browser.PointerEvent) -> Bool {
  @first_halves.any(
    ((button, spot)) => distance(spot, point_of(event)) <= same_spot and is_out_of_reach(button)
  )
}

fn is_out_of_reach(button: HTMLButtonElement) -> Bool {
  is_covered = document.query_selector("dialog") is not none and button.closest("dialog") is none
  is_covered or not button.is_connected
}

action expect_second_half(button: HTMLButtonElement, spot: Point) {
  overlap if running

  @first_halves.push((button, spot))
  await sleep(double_press_time)
  _ = @first_halves.remove(0)
}

fn land(event: browser.PointerEvent) {
  is_ignored = has_lost_its_button(event)
  if is_ignored { ignore(event) }
  button = if is_ignored { none } else { event.target_element?.closest("button") }
  @presses[event.pointer_id] = Press { from: point_of(event), button, is_ignored }
  if @presses.size == 1 { return }
  for _, edit press in @presses { press.has_company = true }
}

// A browser may give a finger to a button that it has just missed, so it needn't begin inside.
fn follow(event: browser.PointerEvent) {
  edit press = @presses.get(event.pointer_id) else return
  if press.is_ignored { ignore(event) }
  button = press.button else return
  now = point_of(event)
  has_slid_off = covers(button, press.from) and not covers(button, now)
  if has_slid_off or distance(press.from, now) > tap_reach { press.button = none }
}

// Chromium makes no click from a tap if another finger was down, so this makes it.
fn lift(event: browser.PointerEvent) {
  follow(event)
  press = @presses.swap_remove(event.pointer_id) else return
  needs_click = event.pointer_type == "touch" and press.has_company
  @stops_click = needs_click or press.is_ignored
  if needs_click and press.button is some(button) {
    expect_second_half(button, press.from)
    click(button)
  }
}

action click(button: HTMLButtonElement) {
  overlap if running

  await button.click()
}

fn hear_click(event: MouseEvent) {
  // A click that's made by a key, or by `click` above, has no count.
  if event.detail == 0 { return }
  if @stops_click { return ignore(event) }
  button = event.target_element?.closest("button") else return
  expect_second_half(button, point_of(event))
}

// The listeners last as long as the task that calls this.
pub fn listen() {
  window.on_pointerdown(event => land(event), capture: true)
  window.on_pointermove(event => follow(event), capture: true)
  window.on_pointerup(event => lift(event), capture: true)
  window.on_pointercancel(event => _ = @presses.swap_remove(event.pointer_id), capture: true)
  window.on_click(event => hear_click(event), capture: true)
}
