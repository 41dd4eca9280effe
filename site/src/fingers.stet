// A browser makes no click for touches that overlap, and this page is played with two thumbs. So it
// makes every finger's click itself.
import browser

// A finger that strays this many pixels is dragging.
const drag_distance = 15.0

// Record isn't among them, since it acts as it goes down.
const controls = "button:not(.record), label, input"

// A finger that came down on a control, and hasn't been dragged.
type Tap { control: HTMLElement, x: F64, y: F64 }

var taps = Map<Int, Tap>()
var is_finger_latest = false

pub fn listen() {
  window.on_pointerdown(event => land(event), capture: true)
  window.on_pointermove(event => follow(event))
  window.on_pointercancel(event => @taps.swap_remove(event.pointer_id))
  window.on_pointerup(event => lift(event))
  window.on_click(event => drop_second_click(event), capture: true)
}

fn land(event: browser.PointerEvent) {
  @is_finger_latest = event.pointer_type == "touch"
  if not @is_finger_latest { return }
  control = event.target_element?.closest(controls)?.as<HTMLElement>() else return
  @taps[event.pointer_id] = Tap { control, x: event.client_x, y: event.client_y }
}

fn follow(event: browser.PointerEvent) {
  tap = @taps.get(event.pointer_id) else return
  if (event.client_x - tap.x).hypot(event.client_y - tap.y) > drag_distance {
    @taps.swap_remove(event.pointer_id)
  }
}

fn lift(event: browser.PointerEvent) {
  if @taps.swap_remove(event.pointer_id) is some(tap) { click(tap.control) }
}

action click(control: HTMLElement) {
  overlap if running

  await control.click()
}

// The browser still makes a click of its own for a lone finger. Ours and the keyboard's have no
// `detail`. The link's field is let have both, since the browser moves its caret between the two.
fn drop_second_click(event: browser.PointerEvent) {
  is_pressing = event.target_element?.closest("button, label") is not none
  if not (@is_finger_latest and event.detail > 0 and is_pressing) { return }
  event.prevent_default()
  event.stop_propagation()
}
