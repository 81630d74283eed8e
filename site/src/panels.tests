// Tests that the panels leave the wells in view.
import test_tabs { BoundingBox, BrowserTab, css, wait }
import ./viewer { open_island }

with test_tabs

fn middle(box: BoundingBox) -> (F64, F64) { (box.x + box.width / 2.0, box.y + box.height / 2.0) }

// Where a well's foot is, going by its label and the scale of depth.
fn foot(tab: BrowserTab, label: BoundingBox, depth: F64) -> BoundingBox {
  marks = tab.bounding_boxes(css(".depth-mark"))
  (at_5, at_20) = (middle(marks[0]).1, middle(marks[3]).1)
  y = at_5 + (at_20 - at_5) * (depth - 5.0) / 15.0
  BoundingBox { x: middle(label).0 - 4.0, y: y - 8.0, width: 8.0, height: 10.0 }
}

fn is_uncovered(tab: BrowserTab, box: BoundingBox) -> Bool {
  picture = tab.bounding_box(css("canvas"))
  picture.y <= box.y
    and box.y + box.height <= picture.y + picture.height
    and not tab.bounding_boxes(css(".panel, .toast")).any(panel => panel.overlaps(box))
}

test "the western well's label and foot can both be seen when it's set to 22 m" {
  set_time_limit(600s)
  (width, height) = each((375, 553), (667, 320), (1280, 720))
  tab = open_island(width: width, height: height)
  tab.click("Pause")
  wait(250ms)
  tab.press_in("Well west of the taro", "enter")
  tab.type("Depth", "22")
  label = tab.bounding_box(css(".tag[aria-pressed=true]"))
  place = foot(tab, label, 22.0)
  expect is_uncovered(tab, label) and is_uncovered(tab, place)
  expect 0.0 <= label.x and label.x + label.width <= F64(width)

  // Brine shuts it at once, so its intake is drawn red there.
  tab.click("Play")
  viewer.draw(tab)
  picture = tab.bounding_box(css("canvas"))
  (x, y) = middle(place)
  color = tab.color_at(css("canvas"), x - picture.x, y - picture.y)
  expect color.r > 180 and color.r > color.b
}

test "the Ledger fits across a small phone" {
  set_time_limit(600s)
  tab = open_island(width: 375, height: 553)
  tab.click("Ledger")
  expect not tab.overflows_horizontally(css(".book, .book :has(table)"))
}
