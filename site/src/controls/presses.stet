// Decides which presses of a mouse or a finger count, anywhere on the page.
import browser
import ../game
import ../rules/plots { Plot }
import ../rules/well { Well }
import ./hand { Spot }

const double_click_ms = 500.0

// How many pixels a click may slip, or the two halves of a double click be apart.
const mouse_reach = 12.0
const finger_reach = 24.0

// `control`, `spot` and `works` are what there was when it began. Only the picture has a `spot`.
// `repeats` is the time of a click in the same place that began on something else.
type Press {
  began: F64,
  x: F64,
  y: F64,
  is_finger: Bool,
  control: Element,
  spot: Spot?,
  works: List<Plot>,
  repeats: F64? = none,
  is_ignored: Bool = false,
}

fn Press.is_near(self, x: F64, y: F64) -> Bool {
  (x - @x).hypot(y - @y) <= (if @is_finger { finger_reach } else { mouse_reach })
}

fn Press.is_on_same_thing(self, other: Press) -> Bool {
  @control.is_same_node(other.control) and @spot == other.spot and @works == other.works
}

// The presses whose clicks may still come, oldest first. A busy page can hear of a tap's click
// after the next tap.
var pending = List<Press>()

// The latest click or tap that counted, and when it was lifted.
var last_click: (Press, F64)? = none

// A slider follows any finger that lands on it, even one that's ignored. Changing this key rebuilds
// the sliders, which shakes that finger off.
pub var sliders_key = 0

// These listeners hear an event before any control does.
pub fn listen() {
  window.on_pointerdown(event => begin(event), capture: true)

  // Once the browser is scrolling or zooming, this is all that it says of a new finger.
  window.on_touchstart(event => {
    if event.touches.size > 1 { call_off_touch() }
  }, capture: true, passive: true)

  window.on_mousedown(event => block_if_stray(event), capture: true)
  window.on_click(event => {
    block_if_stray(event)
    @pending.retain(press => press.began > event.time_stamp)
  }, capture: true)
}

fn begin(event: browser.PointerEvent) {
  control = control_of(event)
  spot = if control.matches("canvas") {
    some(hand.spot_at(event.client_x, event.client_y))
  } else {
    none
  }

  var press = Press {
    began: event.time_stamp,
    x: event.client_x,
    y: event.client_y,
    is_finger: event.pointer_type == "touch",
    control,
    spot,
    works: game.session.island.plots.map(plot => as_set(plot)),
  }

  if @last_click is some((first, lifted)) and first.is_near(press.x, press.y) {
    if not press.is_on_same_thing(first) { press.repeats = lifted }
  }

  is_extra_finger = press.is_finger and not event.is_primary
  if not is_extra_finger { hand.note_press(press.control.matches("input")) }
  @pending.push(press)
  if is_extra_finger { call_off_touch() }
}

// A touch with more than one finger does nothing, and what its first has done is taken back.
fn call_off_touch() {
  if edit @pending.last() is some(press) { press.is_ignored = true }
  @sliders_key += 1
  hand.end(:second_finger)
}

// A second finger is already ignored by now, but a mouse and a finger can still meet here.
pub fn press_picture(event: PointerEvent) {
  ignore_if_too_soon(event)
  if is_latest_ignored() or event.button != 0 { return }
  hand.note_pointer(event.id)
  if hand.pressed.size == 1 { hand.press(event) } else { hand.end(:interrupted) }
}

// Ignores the latest press if it's the second half of a double click that has changed what's there.
// It's timed by its event, since a busy page hears of that late, and by a handler's, since a
// listener's events don't follow a test's clock.
pub fn ignore_if_too_soon(event: PointerEvent) {
  if edit @pending.last() is some(press) and press.repeats.take() is some(lifted) {
    if event.time_stamp - lifted < double_click_ms {
      press.is_ignored = true
      if press.is_finger { @sliders_key += 1 }
    }
  }
}

fn is_latest_ignored() -> Bool { @pending.last()?.is_ignored == true }

pub fn lift(event: PointerEvent) {
  // A dialog keeps its pointerdown from the page's handlers, so a press there is timed only now.
  ignore_if_too_soon(event)
  if @pending.last() is some(press)
      and not press.is_ignored
      and press.is_near(event.client_x, event.client_y) {
    @last_click = (copy press, event.time_stamp)
  }
}

// A browser aims a tap's mouse events when the finger is lifted, at whatever is there by then. A
// key's click has no `detail`, and belongs to no press.
fn block_if_stray(event: MouseEvent) {
  press = @pending.last_where(one => one.began <= event.time_stamp) else return
  if event.detail > 0 and (press.is_ignored or not press.control.is_same_node(control_of(event))) {
    event.stop_propagation()
    event.prevent_default()
  }
}

fn control_of(event: Event) -> Element {
  target = event.target_element else panic("a pointer is always over an element")
  target.closest("button") else target
}

// A plot without what a day may change.
fn as_set(plot: Plot) -> Plot {
  if plot is :well(well) { :well(Well(well.depth, well.rate)) } else { plot }
}
