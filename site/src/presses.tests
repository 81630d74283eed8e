// Tests that a click or a touch makes just the move that was meant. Places are in pixels from the
// window's top left corner.
import random
import test_tabs { BrowserTab, css, wait }
import ./player { east_well, undo_button, west_well }
import ./rules/playing { untouched }
import ./rules/plots { Plot }
import ./rules/session { Kind }
import ./scene/stage
import ./viewer { middle, open_island, saved_in }

with test_tabs

type Place = (F64, F64)
type Pointer = mouse | finger

// The opening island, paused after this many untouched days. A narrow window has a touch screen.
fn open_window(width: Int, height: Int, kind: Kind = :challenge, days: Int = 0) -> BrowserTab {
  tab = open_island(
    width: width,
    height: height,
    save: untouched(kind, days).to_save(),
    has_touch_screen: width <= 820,
  )
  tab.set_frame_rate(1)
  wait(1s)
  tab
}

fn reopen(tab: BrowserTab, save: Text?) {
  tab.store(:local, "island", save)
  tab.reload()
}

// A step takes a place within an element, which can't be behind a dialog.
fn located(tab: BrowserTab, at: Place) -> (Text, F64, F64) {
  if tab.count(css("dialog")) == 0 { return (css("html"), at.0, at.1) }
  box = tab.bounding_box(css("dialog"))
  (css("dialog"), at.0 - box.x, at.1 - box.y)
}

fn put_down(tab: BrowserTab, pointer: Pointer, at: Place) {
  (target, x, y) = located(tab, at)
  if pointer == :finger {
    tab.finger_down(target, x, y)
  } else {
    tab.point_at(target, x, y)
    tab.pointer_down()
  }
}

fn slide(tab: BrowserTab, pointer: Pointer, to: Place) {
  (target, x, y) = located(tab, to)
  if pointer == :finger { tab.finger_move(target, x, y) } else { tab.point_at(target, x, y) }
}

fn lift(tab: BrowserTab, pointer: Pointer) {
  if pointer == :finger { tab.finger_up() } else { tab.pointer_up() }
}

// Clicks or taps, and lets a second go by.
fn click(tab: BrowserTab, pointer: Pointer, at: Place) {
  put_down(tab, pointer, at)
  lift(tab, pointer)
  wait(1s)
}

// The second is `slip` pixels to the right and down, and a quarter of a second later.
fn double_click(tab: BrowserTab, pointer: Pointer, at: Place, slip: Place = (0.0, 0.0)) {
  put_down(tab, pointer, at)
  lift(tab, pointer)
  wait(250ms)
  click(tab, pointer, (at.0 + slip.0, at.1 + slip.1))
}

fn middle_of(tab: BrowserTab, target: Str) -> Place { middle(tab.bounding_box(target)) }

// All that a move can change. `works` is from west to east, with a well's depth and its pump.
data Outcome { works: Text, baskets: Int, offer: Text }

const opening_works = "_ _ pond _ 11/8000 _ _ cistern 3/2400 _"
const as_opened = Outcome { works: opening_works, baskets: 10, offer: "Undo" }

fn outcome(tab: BrowserTab) -> Outcome {
  saved = saved_in(tab)
  Outcome {
    works: saved.island.plots.map(plot => word_for(plot)).join(" "),
    baskets: saved.barn()?.baskets else 0,
    offer: tab.name_of(undo_button),
  }
}

fn word_for(plot: Plot) -> Text {
  match plot {
    :empty => "_"
    :well(well) => "{well.depth}/{well.rate}"
    :cistern => "cistern"
    :pond => "pond"
  }
}

// The titles of the selected plot's panel and of any dialog.
fn titles(tab: BrowserTab) -> List<Text> { tab.texts(css("h2")) }

// Draws a place in the middle half of something.
fn place_in(tab: BrowserTab, target: Str, edit luck: random.Rng) -> Place {
  box = tab.bounding_box(target)
  (
    box.x + box.width * (0.25 + luck.float() / 2.0),
    box.y + box.height * (0.25 + luck.float() / 2.0),
  )
}

const panel_controls: List<Text> = ["Remove", "Deselect", "Pump", "Depth", "Match gardens"]

// Draws a place on each control of a well's panel, and leaves the panel closed.
fn places_on_panel(tab: BrowserTab, edit luck: random.Rng) -> List<Place> {
  tab.press_in(west_well, "enter")
  places = panel_controls.map(control => place_in(tab, control, edit luck))
  tab.press("escape")
  places
}

// Takes back any move, and closes any panel.
fn tidy(tab: BrowserTab) {
  for key in ["ctrl+z", "escape"] { tab.press(key) }
}

// ## One tap

test "a tap or a double click that sinks a well doesn't press Remove in the panel that it opens" {
  set_time_limit(600s)
  tab = open_window(390, 844, days: 165)
  if each(Pointer.finger, Pointer.mouse) == :finger {
    click(tab, :finger, (285.0, 678.0))
  } else {
    double_click(tab, :mouse, (285.0, 678.0))
  }

  expect titles(tab) == ["Well west of the maize"]
  expect outcome(tab) == Outcome {
    works: "_ _ pond _ 11/8000 _ 22/1400 cistern 3/1000 _",
    baskets: 1,
    offer: "Undo sinking well west of the maize",
  }

  tab.click(undo_button)
  expect outcome(tab) == Outcome { ..as_opened, baskets: 27 }
}

test "a tap under a well only selects it" {
  set_time_limit(600s)
  tab = open_window(820, 1180)
  for (at, well) in [((717.0, 1015.0), east_well), ((346.0, 1050.0), west_well)] {
    click(tab, :finger, at)
    expect titles(tab) == [well] and outcome(tab) == as_opened and tab.is_disabled(undo_button)
    tab.click("Deselect")
    wait(1s)
  }
}

test "a right click builds nothing, and a left one there does" {
  set_time_limit(600s)
  tab = open_window(1280, 720, kind: :free_play)
  expect middle_of(tab, css("canvas")) == (640.0, 360.0)
  tab.right_click(css("canvas"))
  wait(1s)
  expect outcome(tab).works == opening_works and tab.is_disabled(undo_button)
  click(tab, :mouse, (640.0, 360.0))
  expect titles(tab) == ["Well east of the taro"] and tab.value("Depth") == "7"
}

test "wherever a control is about to appear, a tap does just what a mouse's click does" {
  set_time_limit(600s)
  (width, height) = each((390, 844), (820, 1180))
  tab = open_window(width, height, kind: :free_play)
  var luck = random.new(width)
  for at in places_on_panel(tab, edit luck) + places_on_panel(tab, edit luck) {
    results = [Pointer.mouse, Pointer.finger].map(pointer => {
      click(tab, pointer, at)
      seen = (outcome(tab), titles(tab))
      tidy(tab)
      seen
    })

    expect (at, results[1]) == (at, results[0])
  }
}

test "a control that comes under a pointer that's already down isn't pressed" {
  set_time_limit(600s)
  tab = open_window(1280, 720)
  var luck = random.new(1)
  tab.press_in(west_well, "enter")
  for pointer in Pointer.all {
    for control in panel_controls + ["Empty plot west of the melons"] {
      at = place_in(tab, control, edit luck)
      tab.press_in("Guide", "enter")
      put_down(tab, pointer, at)
      tab.press("escape")
      lift(tab, pointer)
      wait(1s)
      expect (pointer, control, outcome(tab)) == (pointer, control, as_opened)
    }
  }
}

test "a click that slips sideways builds on the plot that it began on, and a drag where it ends" {
  set_time_limit(600s)
  tab = open_window(1120, 773, kind: :free_play)

  // In this window, the empty plots on either side of the huts meet at 640.
  for pointer in Pointer.all {
    for (from, to, place) in [
      (637.0, 643.0, "east of the taro"),
      (643.0, 637.0, "west of the maize"),
    ] {
      put_down(tab, pointer, (from, 400.0))
      slide(tab, pointer, (to, 400.0))
      lift(tab, pointer)
      expect (pointer, titles(tab)) == (pointer, ["Well {place}"])
      tidy(tab)
      wait(1s)
    }
  }

  put_down(tab, :mouse, (615.0, 400.0))
  slide(tab, :mouse, (665.0, 400.0))
  lift(tab, :mouse)
  expect titles(tab) == ["Well west of the maize"]
}

// ## A double click

test "a double click on a question's button builds nothing behind it, and a later click does" {
  set_time_limit(600s)
  tab = open_window(1280, 720, days: 120)
  for target in ["Cistern east of the maize", "Remove"] {
    tab.click(target)
    wait(1s)
  }

  at = middle_of(tab, "Remove it")
  tab.double_click("Remove it")
  wait(1s)
  expect outcome(tab) == Outcome {
    works: "_ _ pond _ 11/8000 _ _ _ 3/2400 _",
    baskets: 23,
    offer: "Undo removing cistern east of the maize",
  }

  click(tab, :mouse, at)
  expect outcome(tab) == Outcome {
    works: "_ _ pond _ 11/8000 _ _ 11/1400 3/1000 _",
    baskets: 8,
    offer: "Undo sinking well east of the maize",
  }
}

test "a double click or two taps on Remove only remove the well, so Undo brings it back" {
  set_time_limit(600s)
  (pointer, width, height) = each((Pointer.mouse, 1920, 950), (Pointer.finger, 390, 844))
  tab = open_window(width, height, kind: :free_play)
  click(tab, pointer, middle_of(tab, west_well))
  double_click(tab, pointer, middle_of(tab, "Remove"))
  expect tab.count(css(".vacant")) == 7
  tab.click(undo_button)
  expect outcome(tab) == Outcome { ..as_opened, baskets: 0 }
}

// Each is the controls that are pressed by the keyboard first, and then the one to click.
const scenes: List<(List<Text>, Text)> = [
  ([], "Empty plot west of the maize"),
  ([], "Ledger"),
  (["Empty plot west of the maize"], undo_button),
  ([west_well], "Remove"),
  ([west_well], "Deselect"),
  ([west_well], "Pump"),
  ([west_well], "Depth"),
  (["Cistern east of the maize"], "Remove"),
  (["Cistern east of the maize", "Remove"], "Remove it"),
  (["Guide"], "Close"),
  (["Start again"], "Cancel"),
  (["Start again"], "Challenge"),
]

test "on any control, a double click that slips a little does just what one click does" {
  set_time_limit(600s)
  (pointer, width, height) = each((Pointer.mouse, 1280, 720), (Pointer.finger, 390, 844))

  // By now the cistern has water, so removing it asks first.
  tab = open_window(width, height, kind: :free_play, days: 30)
  save = tab.stored(:local, "island")
  var luck = random.new(width)
  for (before, target) in scenes {
    slip = (luck.float() * 16.0 - 8.0, luck.float() * 16.0 - 8.0)
    results = [false, true].map(is_double => {
      reopen(tab, save)
      for control in before { tab.press_in(control, "enter") }

      // This is off the middle, where a slider's knob may be, and a first click would do nothing.
      box = tab.bounding_box(target)
      at = (box.x + box.width * 0.3, box.y + box.height / 2.0)
      if is_double { double_click(tab, pointer, at, slip: slip) } else { click(tab, pointer, at) }
      (outcome(tab), titles(tab))
    })

    expect (target, results[1]) == (target, results[0])
  }
}

test "a double click on a well builds nothing if its second half slips to the next plot" {
  set_time_limit(600s)
  tab = open_window(1120, 773, kind: :free_play)

  // In this window, the western well's plot ends at 560.
  for pointer in Pointer.all {
    double_click(tab, pointer, (557.0, 400.0), slip: (6.0, 0.0))
    expect titles(tab) == [west_well] and outcome(tab) == Outcome { ..as_opened, baskets: 0 }
  }
}

test "a second click counts once half a second has passed" {
  set_time_limit(600s)
  tab = open_window(390, 844, kind: :free_play)
  save = tab.stored(:local, "island")
  for pointer in Pointer.all {
    for (pause, offer) in [
      (499ms, "Undo removing well west of the taro"),
      (501ms, "Undo sinking well west of the maize"),
    ] {
      reopen(tab, save)
      tab.press_in(west_well, "enter")
      at = middle_of(tab, "Remove")
      put_down(tab, pointer, at)
      lift(tab, pointer)
      wait(pause)
      click(tab, pointer, at)
      expect (pointer, outcome(tab).offer) == (pointer, offer)
    }
  }
}

test "a quick second press counts if it's elsewhere, or if the first changed nothing there" {
  set_time_limit(600s)
  pointer = each(Pointer.all)
  tab = open_window(1120, 773, kind: :free_play)
  double_click(tab, pointer, (220.0, 400.0), slip: (40.0, 0.0))
  expect tab.count(css(".vacant")) == 4

  put_down(tab, pointer, (505.0, 400.0))
  lift(tab, pointer)
  put_down(tab, pointer, (505.0, 400.0))
  slide(tab, pointer, (505.0, 442.0))
  lift(tab, pointer)
  expect titles(tab) == [west_well] and tab.value("Depth") == "14"
}

test "a quick second touch doesn't slide the pump that has come under it, and a later tap sets it" {
  set_time_limit(600s)
  tab = open_window(820, 1180)
  at = (346.0, 1050.0)
  put_down(tab, :finger, at)
  lift(tab, :finger)
  wait(200ms)
  put_down(tab, :finger, at)
  slide(tab, :finger, (300.0, 1050.0))
  lift(tab, :finger)
  expect titles(tab) == [west_well] and outcome(tab) == as_opened and tab.value("Pump") == "8000"
  wait(1s)
  click(tab, :finger, at)
  expect outcome(tab).works == opening_works.replace("8000", "6200") and tab.value("Pump") == "6200"
}

// ## Holding on

test "a slide by a key that loses the focus is dropped in a challenge, and kept in free play" {
  set_time_limit(600s)
  kind = each(Kind.all)
  tab = open_window(1280, 720, kind: kind)
  tab.click(west_well)
  tab.focus("Depth")
  tab.key_down("right")
  tab.key_repeat("right")
  if kind == :challenge { expect tab.is_visible("Going to 13 m costs 2 baskets.") }
  tab.focus("Pump")
  tab.key_up("right")
  if kind == :challenge {
    expect outcome(tab) == as_opened and tab.is_disabled(undo_button)
  } else {
    expect outcome(tab).works == opening_works.replace("11/", "13/")
    tab.click(undo_button)
    expect outcome(tab).works == opening_works
  }

  expect tab.value("Depth") == "11"
}

test "a drag that raises a well is shown as free, and leaves its hole as deep as it was" {
  set_time_limit(600s)
  tab = open_window(1280, 720)
  put_down(tab, :mouse, (592.0, 390.0))
  slide(tab, :mouse, (592.0, 329.0))
  expect tab.texts(css(".planned span")) == ["6 m", "Free"]
  expect tab.is_visible("Going to 6 m is free.")
  lift(tab, :mouse)
  expect outcome(tab).works == opening_works.replace("11/", "6/") and outcome(tab).baskets == 10
  expect tab.is_visible("Free down to 11 m, and 1 basket for each metre below.")
}

test "Undo ends a press that would build, unless there's nothing to undo" {
  set_time_limit(600s)
  tab = open_window(1280, 720)
  tab.press("3")
  tab.press_in("Empty plot west of the melons", "enter")
  expect tab.is_visible("Pond west of the melons")
  tab.press("1")
  put_down(tab, :mouse, (735.0, 280.0))
  expect tab.texts(css(".planned span")) == ["2 m", "6 baskets"]
  tab.press("ctrl+z")
  expect outcome(tab) == as_opened and tab.count(css(".planned")) == 0
  lift(tab, :mouse)
  expect outcome(tab) == as_opened

  wait(1s)
  put_down(tab, :mouse, (735.0, 280.0))
  tab.press("ctrl+z")
  lift(tab, :mouse)
  expect outcome(tab) == Outcome {
    works: "_ _ pond _ 11/8000 _ 2/1400 cistern 3/1000 _",
    baskets: 4,
    offer: "Undo sinking well west of the maize",
  }
}

test "Undo leaves its preview to a mouse that's only pointing" {
  set_time_limit(600s)
  tab = open_window(1280, 720)
  tab.press_in("Empty plot west of the melons", "enter")
  slide(tab, :mouse, (735.0, 280.0))
  tab.press("ctrl+z")
  expect outcome(tab) == as_opened and tab.texts(css(".planned span")) == ["2 m", "6 baskets"]
}

test "a press builds with the tool that's in hand when it's let go" {
  set_time_limit(600s)
  tab = open_window(1280, 720)
  put_down(tab, :mouse, (735.0, 280.0))
  tab.press("3")
  expect tab.texts(css(".planned span")) == ["4 baskets"]
  lift(tab, :mouse)
  expect titles(tab) == ["Pond west of the maize"] and outcome(tab).baskets == 6
}

test "Escape doesn't cancel a drag in the picture, which is still one move" {
  set_time_limit(600s)
  tab = open_window(1120, 773, kind: :free_play)
  put_down(tab, :mouse, (505.0, 400.0))
  slide(tab, :mouse, (505.0, 428.0))
  tab.press("escape")
  slide(tab, :mouse, (505.0, 442.0))
  lift(tab, :mouse)
  expect outcome(tab).works == opening_works.replace("11/", "14/")
  tab.press("ctrl+z")
  expect outcome(tab).works == opening_works
}

// ## Two fingers

fn touch(tab: BrowserTab, finger: Int, at: Place) {
  tab.finger_down(css("html"), at.0, at.1, finger: finger)
}

fn stroke(tab: BrowserTab, finger: Int, to: Place) {
  tab.finger_move(css("html"), to.0, to.1, finger: finger)
}

// On a phone's screen, with the eastern well raised to 2 m so that there's something to undo.
fn open_for_pinching(kind: Kind) -> BrowserTab {
  tab = open_window(390, 844, kind: kind)
  tab.press_in(east_well, "enter")
  tab.press_in("Depth", "home")
  tab.scroll_by(css(".window"), middle_of(tab, west_well).0 - 150.0, 0.0)
  tab.press("escape")
  tab
}

// The place that's 2 m down under a label or a +.
fn under(tab: BrowserTab, label: Str) -> Place {
  marks = tab.bounding_boxes(css(".depth-mark")).map(box => box.y + box.height / 2.0)
  (middle_of(tab, label).0, marks[0] - (marks[1] - marks[0]) * 3.0 / 5.0)
}

test "a pinch with one finger on a label or a panel neither moves a well nor sinks one" {
  set_time_limit(600s)
  tab = open_for_pinching(:challenge)
  raised = Outcome {
    works: "_ _ pond _ 11/8000 _ _ cistern 2/2400 _",
    baskets: 10,
    offer: "Undo raising well west of the papayas",
  }

  (on_well, on_label) = (under(tab, west_well), middle_of(tab, west_well))
  on_plot = under(tab, "Empty plot west of the maize")
  for ((first, down), second) in [
    ((on_well, 36.0), on_label),
    ((on_label, -36.0), on_well),
    ((on_plot, 36.0), on_label),
    ((on_plot, 36.0), middle_of(tab, css(".inspector"))),
  ] {
    touch(tab, 1, first)
    touch(tab, 2, second)
    stroke(tab, 1, (first.0, first.1 + down))
    stroke(tab, 2, (second.0, second.1 - down))
    for finger in [1, 2] { tab.finger_up(finger: finger) }
    wait(1s)
    expect (first, second, outcome(tab)) == (first, second, raised)
  }
}

test "wherever its fingers land and go, a touch with more than one changes nothing" {
  set_time_limit(600s)
  kind = each(Kind.all)
  tab = open_for_pinching(kind)
  before = (outcome(tab), tab.stored(:local, "island"))
  var luck = random.new(Int(kind))
  controls = panel_controls + [undo_button, west_well, "Empty plot west of the maize"]
  for first in 0..controls.size + 2 {
    // The browser takes a finger that goes one way for scrolling, and leaves the other to the page.
    for (right, down) in [(-30.0, 0.0), (0.0, -30.0)] {
      tab.scroll_by(css(".window"), middle_of(tab, west_well).0 - 150.0, 0.0)
      tab.press_in(west_well, "enter")
      places = controls.map(control => place_in(tab, control, edit luck))
        + [under(tab, west_well), under(tab, "Empty plot west of the maize")]
      touch(tab, 1, places[first])
      stroke(tab, 1, (places[first].0 + right, places[first].1 + down))

      // Each new finger lands before the last is lifted, so the third is part of the same touch.
      for finger in [2, 3] {
        at = places[luck.below(places.size)]
        touch(tab, finger, at)
        expect (first, finger, outcome(tab)) == (first, finger, before.0)
        tab.finger_up(finger: finger - 1)
        stroke(tab, finger, (at.0 - 40.0 * luck.float(), at.1 - 40.0 * luck.float()))
        expect tab.count(css(".planned")) == 0
      }

      tab.finger_up(finger: 3)
      wait(1s)
      expect (first, outcome(tab), tab.stored(:local, "island")) == (first, before.0, before.1)
      if titles(tab) == [west_well] {
        expect (tab.value("Pump"), tab.value("Depth")) == ("8000", "11")
      }
    }
  }

  // One finger works again afterwards.
  tab.press_in(west_well, "enter")
  tab.tap("Match gardens")
  expect tab.value("Pump") == "4600"
}

test "a mouse and a finger that are both down on the picture change nothing" {
  set_time_limit(600s)
  (first, second) = each((Pointer.mouse, Pointer.finger), (Pointer.finger, Pointer.mouse))
  tab = open_window(1120, 773, kind: :free_play)
  put_down(tab, first, (505.0, 400.0))
  slide(tab, first, (505.0, 442.0))
  expect tab.value("Depth") == "14"
  put_down(tab, second, (600.0, 400.0))
  slide(tab, first, (505.0, 470.0))
  for pointer in [first, second] { lift(tab, pointer) }
  expect outcome(tab) == Outcome { ..as_opened, baskets: 0 }
}

test "one finger's slide that's interrupted is dropped in a challenge, and kept in free play" {
  set_time_limit(600s)
  (kind, depth) = each((Kind.challenge, "11"), (Kind.free_play, "12"))
  tab = open_window(390, 844, kind: kind)
  tab.press_in(west_well, "enter")
  at = middle_of(tab, "Depth")
  touch(tab, 1, (at.0 + 30.0, at.1))
  stroke(tab, 1, at)
  tab.cancel_touch()
  expect tab.value("Depth") == depth

  // It's over, so Undo's 30 days have begun.
  tab.click("Hurry")
  wait(6s)
  expect tab.is_disabled(undo_button)
}

// ## Scrolling and pinching the picture

// Across a phone's canvas, in pixels: the western well, and the empty plot that's east of it.
const well_x = 395.0
const empty_x = 480.0

fn open_phone() -> BrowserTab {
  tab = open_island(width: 390, height: 800)
  wait(1s)
  tab.click("Pause")
  tab
}

// How many plots are empty, and how deep the western well is.
fn vacancies_and_depth(tab: BrowserTab) -> (Int, Text) {
  tab.click(west_well)
  depth = tab.value("Depth")
  tab.click("Deselect")
  (tab.count(css(".vacant")), depth)
}

test "a finger that scrolls the island doesn't move the well that it began on" {
  set_time_limit(600s)
  tab = open_phone()
  tab.finger_down(css("canvas"), well_x, 420.0)
  tab.finger_move(css("canvas"), well_x + 200.0, 500.0)
  tab.finger_up()
  expect vacancies_and_depth(tab) == (6, "11")
}

test "fingers that pinch the island neither move a well nor sink one" {
  set_time_limit(600s)
  x = each(well_x, empty_x)
  tab = open_phone()
  tab.finger_down(css("canvas"), x, 500.0)
  tab.finger_down(css("canvas"), x, 400.0, finger: 2)
  tab.finger_move(css("canvas"), x, 520.0)
  tab.finger_up()
  tab.finger_up(finger: 2)
  expect vacancies_and_depth(tab) == (6, "11")
}

test "a touch changes the island just when it's one finger's, and ends by being lifted" {
  set_time_limit(600s)
  tab = open_phone()
  var luck = random.new(1), depth = 11
  for round in 0..36 {
    (fingers, is_interrupted) = (1 + round % 3, round / 3 % 2 == 1)

    // Each finger lands at one depth and slides to another. Sea level is 344, and a metre is 11.
    strokes = List.filled_by(
      fingers,
      at => (
        [well_x, empty_x][if at == 0 { round / 6 % 2 } else { luck.below(2) }],
        2 + luck.below(12),
        2 + luck.below(12),
      ),
    )
    for at, (x, from, to) in strokes {
      tab.finger_down(css("canvas"), x, F64(344 + 11 * from), finger: at + 1)
      tab.finger_move(css("canvas"), x, F64(344 + 11 * to), finger: at + 1)
    }

    var order = List.filled_by(fingers, at => at + 1)
    luck.shuffle(edit order)
    if is_interrupted {
      tab.cancel_touch()
    } else {
      for finger in order { tab.finger_up(finger: finger) }
    }

    (x, from, to) = strokes[0]
    if fingers == 1 and not is_interrupted {
      if x == well_x {
        depth = (depth + to - from).clamp(2, 22)
      } else {
        expect tab.value("Depth") == "{to}" and tab.is_visible("Well east of the taro")
        tab.click("Remove")
      }
    }

    expect vacancies_and_depth(tab) == (6, "{depth}")
  }
}

// ## Above the ground

test "no tool builds on the barn or in the sky, but a tower is picked, and the sand is dug" {
  set_time_limit(600s)
  tab = open_window(1280, 720)
  tab.point_at(css("html"), 660.0, 150.0)
  expect tab.count(css(".planned")) == 0
  for tool in ["3", "2", "1"] {
    tab.press(tool)
    for at in [(660.0, 150.0), (735.0, 150.0)] { click(tab, :mouse, at) }
    expect outcome(tab) == as_opened and tab.is_disabled(undo_button)
  }

  click(tab, :mouse, (592.0, 170.0))
  expect titles(tab) == [west_well]
  click(tab, :mouse, (735.0, 240.0))
  expect outcome(tab) == Outcome {
    works: "_ _ pond _ 11/8000 _ 2/1400 cistern 3/1000 _",
    baskets: 4,
    offer: "Undo sinking well west of the maize",
  }
}

// In a window of 1120 by 793, the place in this column that's some pixels under the surface.
fn below_surface(column: F64, pixels: F64) -> Place {
  (40.0 + column * 10.0, 301.0 + F64(stage.surface(F32(column))) * 10.0 + pixels)
}

test "wherever a press begins, it shows a price and builds just if it ends in the ground" {
  set_time_limit(600s)
  pointer = each(Pointer.all)

  // The barn can pay for anything.
  tab = open_window(1120, 793, days: 165)
  var luck = random.new(Int(pointer))
  for round in 0..18 {
    // There's one of these in each empty plot, clear of its +.
    column = [17.5, 22.0, 38.0, 54.0, 65.5, 86.0][round % 6] + luck.float() * 0.5
    (from, to) = ([-60.0, 25.0][luck.below(2)], [-70.0, -2.0, 2.0, 30.0][round % 4])
    tab.press("{1 + round / 6}")
    put_down(tab, pointer, below_surface(column, from))
    slide(tab, pointer, below_surface(column, to))
    prices = tab.count(css(".planned .cost"))
    lift(tab, pointer)
    built = 6 - tab.count(css(".vacant"))
    meant = if to > 0.0 { 1 } else { 0 }
    expect (column, from, to, prices, built) == (column, from, to, meant, meant)
    tidy(tab)
    wait(1s)
  }

  // A press that begins on a panel builds nothing.
  put_down(tab, pointer, middle_of(tab, css(".inspector")))
  slide(tab, pointer, below_surface(65.5, 30.0))
  expect tab.count(css(".planned")) == 0
}

test "above the ground, a click picks just what stands there, and a well can be dragged" {
  set_time_limit(600s)
  tab = open_window(1120, 793)
  picks: List<(F64, List<Text>)> = [
    (33.0, ["Pond west of the bananas"]),
    (54.0, []),
    (70.5, ["Cistern east of the maize"]),
    (46.5, [west_well]),
  ]
  for (column, picked) in picks {
    click(tab, :mouse, below_surface(column, -60.0))
    expect titles(tab) == picked and tab.count(css(".tag[aria-pressed=true]")) == picked.size
  }

  put_down(tab, :mouse, below_surface(46.5, -60.0))
  slide(tab, :mouse, below_surface(46.5, -32.0))
  lift(tab, :mouse)
  expect outcome(tab).works == opening_works.replace("11/", "13/")
}
