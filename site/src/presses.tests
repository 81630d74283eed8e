// Tests that a click or a touch makes just the move that was meant. Places are in pixels from the
// window's top left corner.
import test_tabs { BrowserTab, css, wait }
import ./rules/plots { Plot }
import ./rules/session { Kind, Session }
import ./viewer { open_island }

with test_tabs

type Place = (F64, F64)
type Pointer = mouse | finger

const whole_page = css("html")
const undo_button = css(".undo button")
const west_well = "Well west of the taro"
const east_well = "Well west of the papayas"

// The opening island, paused after this many untouched days.
fn open_game(width: Int, height: Int, kind: Kind = :challenge, days: Int = 0) -> BrowserTab {
  var left = Session(kind)
  session.pass(edit left, days)
  tab = open_island(
    width: width,
    height: height,
    save: left.to_save(),
    has_touch_screen: width <= 820,
  )
  tab.set_frame_rate(1)
  wait(1s)
  tab
}

fn put_down(tab: BrowserTab, pointer: Pointer, at: Place) {
  if pointer == :finger {
    tab.finger_down(whole_page, at.0, at.1)
  } else {
    tab.point_at(whole_page, at.0, at.1)
    tab.pointer_down()
  }
}

fn lift(tab: BrowserTab, pointer: Pointer) {
  if pointer == :finger { tab.finger_up() } else { tab.pointer_up() }
}

// Clicks or taps, and lets a second go by.
fn click(tab: BrowserTab, pointer: Pointer, at: Place) {
  put_down(tab, pointer, at)
  lift(tab, pointer)
  wait(1s)
}

// All that a move can change. `works` is from west to east, with a well's depth and its pump.
data Outcome { works: Text, baskets: Int, offer: Text }

const opening_works = "_ _ pond _ 11/8000 _ _ cistern 3/2400 _"
const as_opened = Outcome { works: opening_works, baskets: 10, offer: "Undo" }

fn outcome(tab: BrowserTab) -> Outcome {
  text = tab.stored(:local, "island") else panic("nothing is saved")
  saved = Session.from_save(text) else panic("the save is unusable")
  Outcome {
    works: saved.island.plots.map(plot => word_for(plot)).join(" "),
    baskets: saved.barn()?.baskets else 0,
    offer: tab.name_of(undo_button),
  }
}

fn word_for(plot: Plot) -> Text {
  match plot {
    :empty => "_"
    :well(well) => "{well.depth}/{well.rate}"
    :cistern => "cistern"
    :pond => "pond"
  }
}

// The titles of the selected plot's panel and of any dialog.
fn titles(tab: BrowserTab) -> List<Text> { tab.texts(css("h2")) }

// ## One tap

test "a tap that sinks a well doesn't press Remove in the panel that it opens" {
  set_time_limit(600s)
  tab = open_game(390, 844, days: 165)
  click(tab, :finger, (285.0, 678.0))
  expect titles(tab) == ["Well west of the maize"]
  expect outcome(tab) == Outcome {
    works: "_ _ pond _ 11/8000 _ 22/1400 cistern 3/1000 _",
    baskets: 1,
    offer: "Undo sinking well west of the maize",
  }

  tab.click(undo_button)
  expect outcome(tab) == Outcome { ..as_opened, baskets: 27 }
}

test "a tap under a well only selects it" {
  set_time_limit(600s)
  tab = open_game(820, 1180)
  for (at, well) in [((717.0, 1015.0), east_well), ((346.0, 1050.0), west_well)] {
    click(tab, :finger, at)
    expect titles(tab) == [well] and outcome(tab) == as_opened and tab.is_disabled(undo_button)
    tab.click("Deselect")
    wait(1s)
  }
}
