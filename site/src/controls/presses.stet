// Decides which presses of a mouse or a finger count, anywhere on the page.
import browser

// `control` is what was under the pointer when it came down.
type Press { control: Element }

// The latest press, until the browser has sent its click.
var latest: Press? = none

// These listeners hear an event before any control does.
pub fn listen() {
  window.on_pointerdown(event => begin(event), capture: true)
  window.on_mousedown(event => screen(event), capture: true)
  window.on_click(event => {
    screen(event)
    @latest = none
  }, capture: true)
}

fn begin(event: browser.PointerEvent) { @latest = Press { control: control_of(event) } }

// A browser aims a tap's mouse events when the finger is lifted, at whatever is there by then. A
// key's click has no `detail`, and belongs to no press.
fn screen(event: MouseEvent) {
  if event.detail > 0
      and @latest is some(press)
      and not press.control.is_same_node(control_of(event)) {
    event.stop_propagation()
    event.prevent_default()
  }
}

fn control_of(event: Event) -> Element {
  target = event.target_element else panic("a pointer is always over an element")
  target.closest("button") else target
}
