// A browser makes no click for touches that overlap, and moves a touch to whatever it likes best
// near by. This page is crowded, and played with two thumbs, so it aims and clicks for itself.
import browser

// A finger that strays this many pixels is dragging.
const drag_distance = 15.0

const touchable = ".place, .tag, button, label, input"

// These act as the finger lifts. The other touchable things act as it lands, by their own handlers:
// a place and its tag, in green.stet, and a BeatButton, below.
const clickable = "button:not([data-marks-beat]), label, input"

// A finger that came down on a control, and hasn't been dragged.
type Tap { control: HTMLElement, x: F64, y: F64 }

var taps = Map<Int, Tap>()
var is_finger_latest = false

pub fn listen() {
  window.on_pointerdown(event => land(event), capture: true)
  window.on_pointermove(event => follow(event))
  window.on_pointercancel(event => @taps.swap_remove(event.pointer_id))
  window.on_pointerup(event => lift(event))
  window.on_click(event => drop_second_click(event), capture: true)
}

fn land(event: browser.PointerEvent) {
  @is_finger_latest = event.pointer_type == "touch"
  if not @is_finger_latest { return }

  // If nothing is under the finger's middle, the browser's guess stands.
  (x, y) = (event.client_x, event.client_y)
  if event.is_trusted
      and document.element_from_point(x, y)?.closest(touchable) is some(aimed)
      and not aimed.contains(event.target_element) {
    event.stop_propagation()
    land_again(aimed, event.pointer_id, x, y)
    return
  }

  control = event.target_element?.closest(clickable)?.as<HTMLElement>() else return
  @taps[event.pointer_id] = Tap { control, x, y }
}

action land_again(aimed: browser.Element, pointer_id: Int, x: F64, y: F64) {
  overlap if running

  landing = browser.PointerEvent(
    "pointerdown",
    pointer_type: "touch",
    pointer_id: pointer_id,
    client_x: x,
    client_y: y,
    bubbles: true,
  )
  _ = await aimed.dispatch_event(landing)
}

fn follow(event: browser.PointerEvent) {
  tap = @taps.get(event.pointer_id) else return
  if (event.client_x - tap.x).hypot(event.client_y - tap.y) > drag_distance {
    @taps.swap_remove(event.pointer_id)
  }
}

fn lift(event: browser.PointerEvent) {
  if @taps.swap_remove(event.pointer_id) is some(tap) { click(tap.control) }
}

action click(control: HTMLElement) {
  overlap if running

  await control.click()
}

// The browser still makes a click of its own for a lone finger. Ours and the keyboard's have no
// `detail`. The link's field gets both, since the browser moves its caret between the two.
fn drop_second_click(event: browser.PointerEvent) {
  is_pressing = event.target_element?.closest("button, label") is not none
  if not (@is_finger_latest and event.detail > 0 and is_pressing) { return }
  event.prevent_default()
  event.stop_propagation()
}

// A button that marks a beat, so like a place it acts as it goes down. A mouse's click mustn't then
// undo that, but a keyboard or a screen reader may send just the click. A finger's never gets here,
// since the button isn't `clickable`, and drop_second_click stops the browser's.
pub view BeatButton(children: view(), on.press, ...button) {
  var is_click_spent = false

  <button
    data-marks-beat=""
    on.pointerdown={
      @is_click_spent = event.button == 0 and not event.touch
      if event.button == 0 { on.press() }
    }
    on.click={if not replace(edit @is_click_spent, false) { on.press() }}
    on.keydown={
      if event.key is not "Enter" | " " { return }
      @is_click_spent = false
      if event.repeat and event.key == "Enter" { event.prevent_default() }
    }
    ...
  >
    children()
  </button>
}
