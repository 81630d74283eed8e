// Helpers for tests that play on the page. viewer.tests has those that open it and read it.
import test_tabs { BrowserTab, css }
import ./viewer { pixel }

pub const west_well = "Well west of the taro"
pub const east_well = "Well west of the papayas"
pub const invitation = "Take the challenge: feed the village for 13 years"
pub const undo_button = css(".undo button")

// This is in column x, at y units below the sea, in a window of the usual size.
pub fn point_at(tab: BrowserTab, x: F64, y: F64) {
  tab.point_at(css("canvas"), pixel(x, y).0, pixel(x, y).1)
}

pub fn click_at(tab: BrowserTab, x: F64, y: F64) {
  point_at(tab, x, y)
  tab.pointer_down()
  tab.pointer_up()
}

// Sets the western well's depth by its slider, and lets go.
pub fn slide_to(tab: BrowserTab, depth: Int) {
  tab.press_in(west_well, "enter")
  tab.type("Depth", "{depth}")
  tab.focus("Pump")
}

// Takes hold of the western well at the first of these depths, and drags it through the rest.
pub fn drag_through(tab: BrowserTab, depths: [Int]) {
  for at, depth in depths {
    point_at(tab, 46.5, F64(depth) * 1.4)
    if at == 0 { tab.pointer_down() }
  }
}
