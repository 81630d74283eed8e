// Tests that the panels leave the wells in view.
import random
import test_tabs { BoundingBox, BrowserTab, css, wait }
import ./player { east_well, undo_button, west_well }
import ./rules/island { Island }
import ./rules/playing { pass }
import ./rules/session
import ./rules/well { Well }
import ./viewer { middle, open_island }

with test_tabs

// Where a well's foot is, going by its label and the scale of depth.
fn foot(tab: BrowserTab, label: BoundingBox, depth: F64) -> BoundingBox {
  marks = tab.bounding_boxes(css(".depth-mark"))
  (at_5, at_20) = (middle(marks[0]).1, middle(marks[3]).1)
  y = at_5 + (at_20 - at_5) * (depth - 5.0) / 15.0
  BoundingBox { x: middle(label).0 - 4.0, y: y - 8.0, width: 8.0, height: 10.0 }
}

fn is_uncovered(tab: BrowserTab, box: BoundingBox) -> Bool {
  picture = tab.bounding_box(css("canvas"))
  picture.y <= box.y
    and box.y + box.height <= picture.y + picture.height
    and not tab.bounding_boxes(css(".panel, .toast")).any(panel => panel.overlaps(box))
}

test "the western well's label and foot can both be seen when it's set to 22 m" {
  set_time_limit(600s)
  (width, height) = each((375, 553), (667, 320), (1280, 720))
  tab = open_island(width: width, height: height)
  tab.click("Pause")
  wait(250ms)
  tab.press_in(west_well, "enter")
  tab.type("Depth", "22")
  label = tab.bounding_box(css(".tag[aria-pressed=true]"))
  place = foot(tab, label, 22.0)
  expect is_uncovered(tab, label) and is_uncovered(tab, place)
  expect 0.0 <= label.x and label.x + label.width <= F64(width)

  // Brine shuts it at once, so its intake is drawn red there.
  tab.click("Play")
  viewer.draw(tab)
  picture = tab.bounding_box(css("canvas"))
  (x, y) = middle(place)
  color = tab.color_at(css("canvas"), x - picture.x, y - picture.y)
  expect color.r > 180 and color.r > color.b
}

test "a phone opens on the middle of the island, with every panel on the screen" {
  tab = test_tabs.open_blank_tab()
  tab.resize(390, 800)
  tab.visit("/")
  for name in [".almanac", ".score", ".books", ".dock", "[aria-label='Well west of the taro']"] {
    box = tab.bounding_box(css(name))
    expect 0.0 <= box.x and box.x + box.width <= 390.0
  }
}

test "the Ledger fits across a small phone" {
  set_time_limit(600s)
  tab = open_island(width: 375, height: 553)
  tab.click("Ledger")
  expect not tab.overflows_horizontally(css(".book, .book :has(table)"))
}

// Three common windows, those on either side of each change of layout, and some that are drawn.
fn window_sizes() -> List<(Int, Int)> {
  var luck = random.new(1)
  var sizes: List<(Int, Int)> = [
    (375, 553), (667, 320), (1280, 720), (860, 481), (861, 481), (861, 480), (360, 701),
  ]
  for _ in 0..4 {
    sizes.push((360 + luck.below(500), 550 + luck.below(500)))
    sizes.push((640 + luck.below(1000), 320 + luck.below(500)))
  }

  sizes
}

test "in any window, no panel covers any well's label or foot, and the Ledger fits across" {
  set_time_limit(600s)
  tab = open_island(width: 667, height: 480)
  for name in [east_well, "Cistern east of the maize", "Pond west of the bananas"] {
    tab.press_in(name, "enter")
    tab.press_in("Remove", "enter")
  }

  // In the second year the score is at its widest, and there's a notice of the harvest.
  tab.click("Hurry")
  wait(15250ms)
  tab.click("Pause")
  expect tab.count(css(".score dd")) == 3 and tab.count(css(".toast")) > 0

  // A lone well has the most gardens for its panel to list.
  well_count = each(1, 10)
  var wells = List<Text>()
  for crop in ["melons", "bananas", "taro", "maize", "papayas"] {
    for place in ["west of the {crop}", "east of the {crop}"] {
      if place != "west of the taro" {
        if well_count == 1 { continue }
        tab.press_in("Empty plot {place}", "enter")
      }

      wells.push(css("[aria-label='Well {place}']"))
    }
  }

  for (width, height) in window_sizes() {
    tab.resize(width, height)
    wait(250ms)
    expect (width, height, hidden_wells(tab, wells)) == (width, height, [])
    tab.press_in("Ledger", "enter")
    book = tab.bounding_box(css(".book"))
    expect not tab.overflows_horizontally(css(".book, .book :has(table), .account td"))
    tab.press_in("Close", "enter")
    for box in tab.bounding_boxes(css(".panel")) + [book] {
      expect 0.0 <= box.x and box.x + box.width <= F64(width)
    }
  }
}

// In year 13, with a long Record and a hungry year's notice.
fn open_last_year() -> BrowserTab {
  var left = session.eased()
  pass(edit left, 12 * 360 - 1)
  tab = open_island(save: left.to_save())
  tab.click("Play")
  wait(250ms)
  tab.click("Pause")
  tab
}

test "in any window, a challenge's panels leave the wells in view, and the Record fits across" {
  set_time_limit(600s)
  tab = open_last_year()
  expect tab.has_text(css(".toast"), "A hungry year")

  // A lone well has the most gardens for its panel to list.
  tab.press_in(east_well, "enter")
  tab.press_in("Remove", "enter")
  for (width, height) in window_sizes() {
    tab.resize(width, height)
    wait(250ms)
    expect (width, height, hidden_wells(tab, [css("[aria-label='Well west of the taro']")]))
      == (width, height, [])

    // The clearing is where every well is kept, as the test of all ten finds.
    (clearing, standing) = (tab.bounding_box(css(".clearing")), tab.bounding_box(css(".standing")))
    for box in tab.bounding_boxes(css(".panel")) {
      expect (width, height, box.overlaps(clearing)) == (width, height, false)
      expect 0.0 <= box.x and box.x + box.width <= F64(width)
    }

    expect tab.bounding_boxes(css(".panel, .toasts")).count(box => box.overlaps(standing)) == 1
    expect not tab.overflows_horizontally(css(".standing"))
    tab.press_in("Record", "enter")
    book = tab.bounding_box(css(".book"))
    expect 0.0 <= book.x and book.x + book.width <= F64(width)
    expect not tab.overflows_horizontally(css(".book, .book :has(table), .years :is(th, td)"))
    tab.press_in("Close", "enter")
  }
}

test "in any window, ten notices at once cover no label, and the newest can be read" {
  set_time_limit(600s)
  var briny = Island()
  for id in 0..10 { briny.build(id, :well(Well(22, 8000))) }
  tab = open_island(save: briny.to_save())
  tab.click("Play")
  wait(250ms)
  tab.click("Pause")
  for (width, height) in window_sizes() {
    tab.resize(width, height)
    wait(250ms)
    (stack, notices) = (tab.bounding_box(css(".toasts")), tab.bounding_boxes(css(".toast")))
    picture = tab.bounding_box(css(".window"))
    covered = tab.bounding_boxes(css("button.tag"))
      .count(label => label.overlaps(stack) and stack.overlaps(picture))
    expect (width, height, notices.size, covered) == (width, height, 10, 0)
    expect (width, height, stack.overlaps(tab.bounding_box(css(".undo")))) == (width, height, false)
    expect stack.y <= notices[0].y and notices[0].y + notices[0].height <= stack.y + stack.height
  }
}

// Selects each well in turn. One counts as hidden if its label or its deepest foot is covered, or
// if selecting it moves the picture, which would upset a drag.
fn hidden_wells(tab: BrowserTab, wells: [Text]) -> List<Text> {
  var hidden = List<Text>()
  tab.press_in("Pause", "escape")
  level = foot(tab, tab.bounding_box(wells[0]), 22.0).y
  for well in wells {
    // This scrolls the well as near to the middle as it goes.
    tab.scroll_by(
      css(".window"),
      middle(tab.bounding_box(well)).0 - middle(tab.bounding_box(css(".window"))).0,
      0.0,
    )
    tab.press_in(well, "enter")
    label = tab.bounding_box(well)
    place = foot(tab, label, 22.0)
    if not (is_uncovered(tab, label) and is_uncovered(tab, place) and place.y == level) {
      hidden.push(well)
    }
  }

  hidden
}

test "in any window, Undo is in view with all its words, and a move doesn't shift the picture" {
  set_time_limit(600s)

  // These are the longest words that it has.
  var left = session.Session(each(session.Kind.free_play, session.Kind.challenge))
  left.build(9, :cistern)
  tab = open_island(save: left.to_save())
  for (width, height) in window_sizes() + [(560, 481), (561, 481), (640, 320)] {
    tab.resize(width, height)
    wait(250ms)
    tab.press_in("Cistern east of the papayas", "enter")
    clearing = tab.bounding_box(css(".clearing"))
    tab.press_in("Remove", "enter")
    tab.press_in(west_well, "enter")
    (undo, words) = (tab.bounding_box(css(".undo")), tab.bounding_box(css(".undo small")))
    window = BoundingBox { x: 0.0, y: 0.0, width: F64(width), height: F64(height) }
    expect (width, height, is_inside(words, undo), is_inside(undo, window))
      == (width, height, true, true)
    others = tab.bounding_boxes(css(".panel:not(.undo), .clearing"))
    expect (width, height, others.count(box => box.overlaps(undo))) == (width, height, 0)
    expect tab.bounding_box(css(".clearing")) == clearing
    tab.click(undo_button)
  }
}

fn is_inside(box: BoundingBox, outer: BoundingBox) -> Bool {
  outer.x <= box.x
    and box.x + box.width <= outer.x + outer.width
    and outer.y <= box.y
    and box.y + box.height <= outer.y + outer.height
}
