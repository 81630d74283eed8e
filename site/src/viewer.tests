// Helpers for tests that open the page and read it. player.tests has those that play on it.
import test_tabs { BoundingBox, BrowserTab, css, open_blank_tab, wait }
import ./rules/session { Session }

// At the usual size, one of the picture's units is ten pixels.
pub fn open_island(
  width: Int = 1120,
  height: Int = 773,
  save: Str? = none,
  has_touch_screen: Bool = false,
) -> BrowserTab {
  tab = open_blank_tab()
  if save is some(text) { tab.store(:local, "island", text) }
  if has_touch_screen { tab.add_touch_screen() }
  tab.add_gpu()
  tab.resize(width, height)
  tab.set_gpu_drawing(false)
  tab.visit("/")
  tab.set_frame_rate(4)
  tab
}

// It's paused. The dock is a line taller in a challenge, so the window is too, which keeps the
// picture in its usual place.
pub fn open_game(saved: Session) -> BrowserTab {
  open_island(height: if saved.mode is :challenge(_) { 793 } else { 773 }, save: saved.to_save())
}

pub fn saved_in(tab: BrowserTab) -> Session {
  text = tab.stored(:local, "island") else panic("nothing is saved")
  Session.from_save(text) else panic("the save is unusable")
}

// ## The panels

pub fn barn(tab: BrowserTab) -> Text { tab.texts(css(".standing b"))[1] }

pub fn standing(tab: BrowserTab) -> List<Text> { tab.texts(css(".standing p")) }

pub fn notices(tab: BrowserTab) -> List<Text> { tab.texts(css(".toast > span")) }

pub fn speed_of(tab: BrowserTab) -> Text {
  tab.texts(css("[aria-label=Time] [aria-pressed=true]"))[0]
}

pub fn middle(box: BoundingBox) -> (F64, F64) {
  (box.x + box.width / 2.0, box.y + box.height / 2.0)
}

// ## The picture

pub fn pixel(x: F64, y: F64) -> (F64, F64) { (40.0 + x * 10.0, 301.0 + y * 10.0) }

// Drawing in software is slow, so it's only done when there's something to look at.
pub fn draw(tab: BrowserTab) {
  tab.set_gpu_drawing(true)
  wait(500ms)
  tab.set_gpu_drawing(false)
}

pub type Hue = red | orange | yellow | green | aqua | blue | violet | pink | white | gray

// What a person would call the color in column x, at y units below the sea. A metre is 1.4 units.
pub fn hue_at(tab: BrowserTab, x: F64, y: F64) -> Hue {
  color = tab.color_at(css("canvas"), pixel(x, y).0, pixel(x, y).1)
  (r, g, b) = (Int(color.r), Int(color.g), Int(color.b))
  (most, least) = (max(r, max(g, b)), min(r, min(g, b)))
  if least > 225 { return :white }
  if most - least < 30 { return :gray }
  (base, lean) = if most == r {
    (0, g - b)
  } else if most == g {
    (120, b - r)
  } else {
    (240, r - g)
  }

  hue_of((base + 60 * lean / (most - least)).floor_mod(360))
}

table hue_of(degrees: Int) -> Hue {
  12..=39   => :orange
  40..=69   => :yellow
  70..=159  => :green
  160..=194 => :aqua
  195..=234 => :blue
  235..=289 => :violet
  290..=349 => :pink
  else      => :red
}

// From 0 to 255.
pub fn brightness_at(tab: BrowserTab, x: F64, y: F64) -> Int {
  color = tab.color_at(css("canvas"), pixel(x, y).0, pixel(x, y).1)
  (Int(color.r) + color.g + color.b) / 3
}

// ## The ledger

// Opens the ledger, checks that both its tables add up to one total, and returns one of its lines.
pub fn audited_line(tab: BrowserTab, name: Str) -> (Int, Int) {
  tab.click("Ledger")
  cells = tab.texts(css(".account tbody tr > *"))
  expect cells.size == 3 * 11
  for column in [1, 2] {
    figures = List.filled_by(11, row => figure(cells[3 * row + column]))
    expect figures[..2].sum() == figures[2] and figures[3..10].sum() == figures[10]
    expect figures[2] == figures[10]
  }

  (litres, salt) = ledger_line(tab, name)[0]
  tab.click("Close")
  (figure(litres), figure(salt))
}

fn figure(text: Str) -> Int {
  text.replace(",", "").to_int() else panic("that's not a number")
}

// The water and the salt of each line that has this name.
pub fn ledger_line(tab: BrowserTab, name: Str) -> List<(Text, Text)> {
  var found = List<(Text, Text)>()
  cells = tab.texts(css(".account tbody tr > *"))
  for line in cells.chunks(3) {
    if line[0] == name { found.push((line[1], line[2])) }
  }

  found
}
