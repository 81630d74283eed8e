// Tests of Undo, as it's used on the page.
import test_tabs { BrowserTab, css, wait }
import ./player { click_at, drag_through, east_well, point_at, slide_to, undo_button, west_well }
import ./rules/session { Kind, Session }
import ./viewer { audited_line, barn, open_game, open_island, saved_in }

with test_tabs

// What the button says, if it's enabled.
fn offer(tab: BrowserTab) -> Text? {
  if tab.is_disabled(undo_button) { none } else { tab.name_of(undo_button) }
}

fn settings(tab: BrowserTab, well: Str) -> List<Text> {
  tab.press_in(well, "enter")
  tab.texts(css(".sliders b"))
}

// Plays until this day, and pauses.
fn play_until(tab: BrowserTab, day: Int) {
  tab.set_frame_rate(8)
  loop {
    tab.click("Play")
    wait(125ms)
    tab.click("Pause")
    if saved_in(tab).island.day >= day { break }
  }

  expect saved_in(tab).island.day == day
}

test "Undo takes back a well that was sunk, by its button or either shortcut" {
  set_time_limit(600s)
  tab = open_game(Session(:challenge))
  expect tab.is_disabled("Undo")
  for key in ["", "ctrl+z", "meta+z"] {
    tab.click("Empty plot west of the maize")
    expect barn(tab) == "2" and offer(tab) == "Undo sinking well west of the maize"
    expect settings(tab, east_well)[0] == "1,000 L a day"
    if key == "" { tab.click(undo_button) } else { tab.press(key) }
    expect barn(tab) == "10" and offer(tab) is none and saved_in(tab) == Session(:challenge)
    expect tab.texts(css(".sliders b"))[0] == "2,400 L a day"
  }
}

test "Undo takes back a lowering, and leaves a pump that was set since" {
  set_time_limit(600s)
  tab = open_game(Session(:challenge))
  slide_to(tab, 14)
  tab.type("Pump", "3000")
  tab.click("Cistern")
  tab.click("Empty plot west of the maize")
  expect tab.is_visible("That can't be paid for. The barn lacks 3 baskets.")
  expect barn(tab) == "7" and offer(tab) == "Undo lowering well west of the taro"
  tab.click(undo_button)
  expect settings(tab, west_well) == ["3,000 L a day", "11 m"] and barn(tab) == "10"
  slide_to(tab, 14)
  expect barn(tab) == "7"
}

test "Undo puts back a removed well, with its depth, pump and hole" {
  set_time_limit(600s)
  tab = open_game(Session(:challenge))
  slide_to(tab, 6)
  expect offer(tab) == "Undo raising well west of the taro"
  tab.click("Remove")
  expect settings(tab, east_well)[0] == "7,000 L a day"
  expect offer(tab) == "Undo removing well west of the taro"
  tab.click(undo_button)

  // The keys still work, though the button that had the focus is disabled.
  tab.press("3")
  expect tab.texts(css(".toolbox [aria-pressed=true] .badge-price")) == ["4"]
  expect settings(tab, west_well) == ["8,000 L a day", "6 m"]
  expect settings(tab, east_well)[0] == "2,400 L a day" and barn(tab) == "10"
  slide_to(tab, 11)
  expect tab.value("Depth") == "11" and barn(tab) == "10"
}

test "Undo works while time runs, and the Record doesn't count the baskets as spent" {
  set_time_limit(600s)
  tab = open_game(Session(:challenge))
  click_at(tab, 66.5, 3.0 * 1.4)
  tab.click("Play")
  wait(4s)
  expect barn(tab) == "5"
  tab.click(undo_button)
  expect barn(tab) == "12" and saved_in(tab).island.day == 24
  tab.click("Hurry")
  wait(14s)
  tab.click("Record")
  expect tab.texts(css("table[aria-label=Baskets] tbody tr > *"))
    == ["1", "28", "0", "30", "0", "8", "No"]
}

test "Undo is offered after 29 days, and not after 30" {
  set_time_limit(600s)
  tab = open_game(Session(:challenge))
  click_at(tab, 66.5, 3.0 * 1.4)
  play_until(tab, 29)
  expect offer(tab) == "Undo sinking well west of the maize"
  play_until(tab, 30)
  tab.press("ctrl+z")
  expect offer(tab) is none and barn(tab) == "6" and tab.is_visible("Well west of the maize")
}

test "Undo goes back one move only, and a reload or starting again forgets it" {
  set_time_limit(600s)
  tab = open_game(Session(:challenge))
  tab.click("Pond")
  for place in ["east of the melons", "west of the maize"] { tab.click("Empty plot {place}") }
  expect barn(tab) == "2" and offer(tab) == "Undo building pond west of the maize"
  for _ in 0..2 { tab.press("ctrl+z") }
  expect barn(tab) == "6" and tab.is_visible("Pond east of the melons")
  expect tab.count(css(".tag[aria-pressed=true]")) == 0
  tab.click("Empty plot west of the maize")
  tab.reload()
  expect tab.is_visible("Pond east of the melons") and tab.is_visible("Pond west of the maize")
  expect barn(tab) == "2" and offer(tab) is none

  slide_to(tab, 6)
  expect offer(tab) is not none
  tab.click("Start again")
  tab.click("Challenge")
  expect offer(tab) is none
}

test "in free play a whole drag is one change, and a click on the well is none" {
  set_time_limit(600s)
  tab = open_game(Session(:free_play))
  drag_through(tab, [11, 20, 5])
  tab.pointer_up()
  click_at(tab, 46.5, 5.0 * 1.4)
  expect tab.value("Depth") == "5" and offer(tab) == "Undo raising well west of the taro"
  tab.click(undo_button)
  expect tab.value("Depth") == "11" and offer(tab) is none

  for depths in [[11, 20], [20, 5]] {
    drag_through(tab, depths)
    tab.pointer_up()
  }

  tab.click(undo_button)
  expect tab.value("Depth") == "20"
}

test "each slide by a mouse or a key is one change, however it ends" {
  set_time_limit(600s)
  tab = open_game(Session(each(Kind.free_play, Kind.challenge)))
  slide_to(tab, 7)
  slider = tab.bounding_box("Depth")
  tab.point_at("Depth", 1.0, slider.height / 2.0)
  tab.pointer_down()
  tab.point_at("Depth", slider.width / 2.0, slider.height / 2.0)
  tab.pointer_up()
  expect tab.value("Depth") == "12"
  tab.press("ctrl+z")
  expect tab.value("Depth") == "7"

  tab.press("right")
  tab.key_down("right")
  tab.key_repeat("right")
  tab.key_up("right")
  expect tab.value("Depth") == "10"
  tab.press("ctrl+z")
  expect tab.value("Depth") == "8"

  // Escape takes the slider away while its key is down.
  tab.key_down("right")
  tab.press("escape")
  tab.key_up("right")
  tab.press("h")
  wait(1250ms)
  expect offer(tab) is none
}

test "a drag that comes back or is interrupted leaves Undo as it was" {
  set_time_limit(600s)
  tab = open_game(Session(each(Kind.free_play, Kind.challenge)))
  tab.click("Empty plot west of the maize")
  drag_through(tab, [11, 20, 11])
  tab.pointer_up()
  tab.finger_down(css("canvas"), 505.0, 400.0)
  tab.finger_move(css("canvas"), 505.0, 442.0)
  expect tab.value("Depth") == "14"
  tab.cancel_touch()
  expect tab.value("Depth") == "11" and offer(tab) == "Undo sinking well west of the maize"
}

test "Undo in the middle of a drag ends it, and takes back what the button says" {
  set_time_limit(600s)
  (kind, words, depth) = each(
    (Kind.free_play, "Undo lowering well west of the taro", "7"),
    (Kind.challenge, "Undo raising well west of the taro", "11"),
  )
  tab = open_game(Session(kind))
  slide_to(tab, 7)
  drag_through(tab, [7, 14])
  expect offer(tab) == words
  tab.press("ctrl+z")
  point_at(tab, 46.5, 16.0 * 1.4)
  tab.pointer_up()
  expect tab.value("Depth") == depth and offer(tab) is none
}

// A cistern is built east of the taro, and it rains for 24 days.
fn open_with_full_cistern() -> BrowserTab {
  tab = open_game(Session(:challenge))
  tab.click("Cistern")
  tab.click("Empty plot east of the taro")
  tab.click("Play")
  wait(4s)
  tab
}

test "undoing a cistern that has gathered water asks first, while time stands still" {
  set_time_limit(600s)
  tab = open_with_full_cistern()
  sea = audited_line(tab, "Gone to the sea").0
  tab.press("ctrl+z")
  expect tab.is_visible("Undo building this cistern?")
  wait(2s)
  tab.click("Cancel")
  expect offer(tab) == "Undo building cistern east of the taro" and barn(tab) == "2"

  tab.click("Pause")
  held = saved_in(tab).island.litres_on(5)
  tab.click(undo_button)
  expect held > 0 and tab.is_visible("Its {held.with_commas()} L would go to the sea.")
  tab.click("Undo it")
  expect barn(tab) == "12" and audited_line(tab, "Gone to the sea").0 == sea + held
  expect (saved_in(tab).island.day, saved_in(tab).island.plots[5]) == (24, :empty)
}

test "Remove and Undo each name the pond that they ask about, and its water" {
  set_time_limit(600s)
  tab = open_island(width: 1280, height: 720, save: Session(:challenge).to_save())
  tab.click("Pond")
  tab.click("Empty plot east of the taro")
  tab.click("Play")
  wait(4s)
  tab.click("Pause")
  expect saved_in(tab).island.day == 24 and barn(tab) == "8"
  for (control, question, answer) in [
    (Text("Remove"), "Remove this pond?", "Cancel"),
    (undo_button, "Undo building this pond?", "Undo it"),
  ] {
    tab.click(control)
    expect tab.is_visible(question) and tab.is_visible("Its 15,588 L would go to the sea.")
    wait(1s)
    tab.click(answer)
    wait(1s)
  }

  expect tab.is_visible("Empty plot east of the taro") and barn(tab) == "12"
}

test "a well that's held when Undo asks its question makes no move behind it" {
  set_time_limit(600s)
  tab = open_with_full_cistern()
  tab.click(west_well)
  if each(false, true) {
    drag_through(tab, [11, 9])
  } else {
    tab.point_at("Depth", 10.0, 10.0)
    tab.pointer_down()
  }

  expect tab.count(css(".planned")) == 1
  tab.press("ctrl+z")
  tab.point_at(css("dialog"), tab.bounding_box(css("dialog")).width / 2.0, 10.0)
  tab.pointer_up()
  tab.click("Undo it")
  expect tab.value("Depth") == "11" and barn(tab) == "12"
}

test "the Guide mentions Undo" {
  set_time_limit(600s)
  tab = open_game(Session(:free_play))
  tab.click("Guide")
  for words in ["Undo, or Ctrl+Z or Cmd+Z, takes back", "for up to 30 days", "the only refund"] {
    expect tab.has_text(css(".book"), words)
  }
}
