// Tests of the picture, and of free play's wells, rests, time and ledger.
import test_tabs { becomes_true, css, open_tab, wait }
import ./player { click_at, point_at, west_well }
import ./viewer { audited_line, brightness_at, draw, hue_at, ledger_line, open_island }

with test_tabs

test "the first screen has sky, sea and soil, and a lens that floats on brine" {
  set_time_limit(600s)
  tab = open_island()
  draw(tab)
  expect hue_at(tab, 2.0, -15.0) == :blue
  expect hue_at(tab, -2.0, 9.0) == :blue
  expect hue_at(tab, 62.0, -4.4) == :orange
  expect hue_at(tab, 62.0, 20.0) == :aqua
  expect hue_at(tab, 62.0, 26.5) == :pink
  expect hue_at(tab, 62.0, 29.5) == :violet
  expect hue_at(tab, 14.0, 20.0) == :violet
  expect hue_at(tab, 19.1, -7.2) == :green

  // The deep well's intake is dark iron, and its shaft ends at 11 metres.
  expect hue_at(tab, 46.05, 14.0) == :blue
  expect hue_at(tab, 46.5, 16.0) == :aqua

  // The hub of its wind pump is dark against the sky.
  expect brightness_at(tab, 46.5, -13.0) < 90
}

test "there's a palm, a hut, a gardener, a canoe, a turtle, fish and coral" {
  set_time_limit(600s)
  tab = open_island()
  draw(tab)
  places = [
    (14.5, -16.2), (59.5, -10.6), (20.4, -5.9), (102.6, -3.3), (-2.3, 7.9), (-1.3, 2.85),
    (101.4, 8.8),
  ]
  expect places.map(((x, y)) => hue_at(tab, x, y))
    == [:aqua, :orange, :red, :orange, :green, :yellow, :violet]
}

test "a cone of brine rises under the deep well, shuts it, and crusts only its own gardens" {
  set_time_limit(600s)
  tab = open_island()
  wait(26s)
  draw(tab)
  expect hue_at(tab, 46.5, 18.5) == :pink
  for x in [38.0, 55.0] { expect hue_at(tab, x, 18.0) == :aqua }
  expect hue_at(tab, 46.05, 14.0) == :red
  expect hue_at(tab, 50.0, -5.5) == :white
  expect hue_at(tab, 66.0, -5.0) == :orange

  // This is a streak of the current.
  expect brightness_at(tab, 71.02, 8.42) > 200

  expect tab.is_visible("Well west of the taro shut off by salt.")
  tab.click(west_well)
  expect tab.texts(css(".salty")) == ["Salt!", "Shut off by salt. It rests for 70 more days."]

  // The melons, which were green at first, have turned brown.
  wait(4s)
  draw(tab)
  expect hue_at(tab, 18.8, -5.9) == :orange
}

test "the game outlives a lost GPU" {
  set_time_limit(600s)
  tab = open_island()
  click_at(tab, 57.5, 14.0)
  tab.lose_gpu(missing_for: 1s)
  wait(3s)
  draw(tab)
  expect brightness_at(tab, 57.05, 13.0) < 90
  expect hue_at(tab, 62.0, 20.0) == :aqua
}

test "a browser with no GPU is told so" {
  tab = open_tab("/")
  wait(100ms)
  expect tab.is_visible("This page needs a browser with WebGPU.")
}

test "the first shower darkens the sky, and fills the pond and the cistern" {
  set_time_limit(600s)
  tab = open_island()
  draw(tab)
  expect hue_at(tab, 30.5, -3.8) == :orange
  expect hue_at(tab, 73.5, -5.9) == :blue
  wait(6s)
  draw(tab)
  expect hue_at(tab, 30.5, -3.8) == :aqua
  expect hue_at(tab, 73.5, -5.9) == :aqua
  expect brightness_at(tab, 73.5, -8.25) < 110
  expect brightness_at(tab, 52.0, -26.0) < 150

  // This is a streak of rain.
  expect brightness_at(tab, 56.92, -26.68) > brightness_at(tab, 57.4, -26.68) + 30
}

test "pointing plans a well, a click sinks it there, and dragging deepens it" {
  set_time_limit(600s)
  tab = open_island()
  point_at(tab, 58.5, 9.8)
  expect tab.texts(css(".planned")) == ["7 m"]
  draw(tab)
  expect brightness_at(tab, 57.5, 5.0) < brightness_at(tab, 59.0, 5.0) - 20
  click_at(tab, 58.5, 9.8)
  expect tab.is_visible("Well east of the taro") and tab.count(css(".planned")) == 0

  point_at(tab, 57.5, 3.0)
  tab.pointer_down()
  point_at(tab, 63.0, 7.2)
  tab.pointer_up()
  expect tab.is_visible("Empty plot west of the maize")
  expect tab.value("Depth") == "10"
  draw(tab)
  expect brightness_at(tab, 57.05, 13.0) < 90
  expect brightness_at(tab, 57.5, 14.6) > 130

  // A drag that's let go over the well's panel counts too.
  point_at(tab, 57.5, 20.0)
  tab.pointer_down()
  point_at(tab, 57.5, 35.4)
  tab.pointer_up()
  tab.hover("Depth")
  expect tab.value("Depth") == "21"
}

test "each tool builds its own thing, and nothing is built in the sky or the sea" {
  set_time_limit(600s)
  tab = open_island()
  click_at(tab, 62.0, -19.0)
  click_at(tab, 100.0, 2.0)
  expect tab.count(css(".vacant")) == 6

  tab.click("Cistern")
  click_at(tab, 15.0, 2.0)
  tab.click("Pond")
  tab.click("Empty plot east of the papayas")
  expect tab.is_visible("Cistern west of the melons") and tab.is_visible("Pond east of the papayas")
}

test "a shut well keeps its rest when it's dragged or set, and the ledger stays as it was" {
  set_time_limit(600s)
  tab = open_island()
  tab.click("Hurry")
  wait(7s)
  tab.click("Pause")
  tab.click(west_well)
  (warnings, total) = (tab.texts(css(".salty")), audited_line(tab, "Total"))
  expect warnings[1].starts_with("Shut off by salt. It rests for ")

  point_at(tab, 46.5, 12.0)
  tab.pointer_down()
  point_at(tab, 46.5, 5.0)
  tab.pointer_up()
  expect tab.value("Depth") == "6" and tab.texts(css(".salty")) == warnings

  tab.type("Depth", "3")
  tab.type("Pump", "0")
  tab.click("Match gardens")
  expect tab.texts(css(".sliders b")) == ["4,600 L a day", "3 m"]
  expect tab.texts(css(".salty")) == warnings and audited_line(tab, "Total") == total
}

test "a well that's sunk during a rest starts shut, with no notice, and its neighbour starts open" {
  set_time_limit(600s)
  tab = open_island()
  tab.click(west_well)
  tab.type("Depth", "22")
  wait(500ms)
  expect tab.is_visible("Well west of the taro shut off by salt.")
  tab.click("Dismiss")
  warnings: List<Text> = ["Salt!", "Shut off by salt. It rests for 64 more days."]
  expect becomes_true(5s, () => tab.texts(css(".salty")) == warnings)
  tab.click("Pause")
  tab.click("Remove")
  click_at(tab, 46.5, 8.4)
  expect tab.value("Depth") == "6" and tab.texts(css(".salty")) == warnings
  tab.click("Empty plot east of the taro")
  expect tab.texts("Well east of the taro").has("Idle") and tab.count(css(".toast")) == 0
}

test "an empty plot shows its days of rest until they're over" {
  set_time_limit(600s)
  tab = open_island()
  tab.click(west_well)
  tab.type("Depth", "22")
  wait(2s)
  tab.click("Remove")
  expect tab.texts(css(".resting")) == ["64 days"]
  expect tab.name_of(css(".resting")) == "Empty plot west of the taro"
  expect tab.attribute(css(".resting"), "data-tip")
    == "This plot is resting. A well here would stay shut for 64 more days."
  wait(10500ms)
  expect tab.texts(css(".resting")) == ["1 day"]
  wait(250ms)
  expect tab.count(css(".resting")) == 0
}

test "time can be stopped and hurried, and the almanac follows it" {
  set_time_limit(600s)
  tab = open_island()
  tab.click("Pause")
  wait(20s)
  expect tab.texts(css(".date")) == ["Year 1, rainy season"]
  expect tab.texts(css(".forecast li")) == ["Ordinary", "Ordinary", "Dry"]
  expect tab.texts(css(".score dd")) == ["7.1 million L", "0 of 40"]

  // With the deep well mended, the first year's harvest is a full one.
  tab.click(west_well)
  tab.click("Match gardens")
  tab.type("Depth", "6")
  tab.click("Hurry")
  wait(5s)
  expect tab.texts(css(".date")) == ["Year 1, dry season"]
  wait(10250ms)
  expect tab.texts(css(".date")) == ["Year 2, rainy season"]
  expect tab.texts(css(".forecast li")) == ["Ordinary", "Dry", "Wet"]
  expect tab.texts(css(".score dd")).get(2) == "40"
  expect tab.is_visible("Year 1 gave a full harvest!")
}

test "in the fifth year the sea breaks over the west end, and its salt sinks through the lens" {
  set_time_limit(600s)
  tab = open_island()
  tab.click("Hurry")
  wait(72500ms)
  draw(tab)
  expect hue_at(tab, 20.0, -5.0) == :blue
  expect hue_at(tab, 82.0, -4.7) == :orange
  wait(2500ms)
  draw(tab)
  expect hue_at(tab, 35.3, 7.0) is :orange | :red
  expect hue_at(tab, 68.7, 7.0) == :aqua
}

test "the ledger's two totals agree, and its lines are the right ones" {
  set_time_limit(600s)
  tab = open_island()
  tab.click("Ledger")

  // The first three days are dry. One well gives its gardens 4,600 litres a day, and one 2,000.
  wait(600ms)
  expect ledger_line(tab, "Given to gardens")[0].0 == "19,800"
  expect ledger_line(tab, "In cisterns") == [("0", "0")]

  wait(6s)
  totals = ledger_line(tab, "Total")
  expect totals.size == 2 and totals[0] == totals[1]
  for name in ["In the soil", "In ponds", "In cisterns", "Dried by the sun"] {
    (litres, salt) = ledger_line(tab, name)[0]
    expect litres != "0" and salt == "0"
  }
}

test "the ledger's totals agree after a shut-off, in a storm and after each removal" {
  set_time_limit(600s)
  tab = open_island()
  tab.click("Hurry")
  wait(7s)
  tab.click("Pause")
  expect tab.texts(css(".salty")) == ["Salt!"]
  expect audited_line(tab, "In the soil").1 == 0

  tab.click("Hurry")
  wait(66s)
  tab.click("Pause")
  expect audited_line(tab, "In the soil").1 > 0

  for (plot, name) in [
    ("Cistern east of the maize", "In cisterns"),
    ("Pond west of the bananas", "In ponds"),
  ] {
    (held, sea) = (audited_line(tab, name).0, audited_line(tab, "Gone to the sea"))
    tab.press_in(plot, "enter")
    tab.click("Remove")
    expect tab.is_visible("Its {held.with_commas()} L would go to the sea.")
    tab.click("Remove it")
    expect held > 0 and audited_line(tab, name) == (0, 0)
    expect audited_line(tab, "Gone to the sea") == (sea.0 + held, sea.1)
  }

  rock = audited_line(tab, "In the rock")
  tab.click(west_well)
  tab.click("Remove")
  expect audited_line(tab, "In the rock") == rock
}

test "the guide lists the keys, and they work" {
  set_time_limit(600s)
  tab = open_island()
  for key in ["3", "p"] { tab.press(key) }
  expect tab.texts(css("[aria-pressed=true]")) == ["Pond", "Pause"]
  tab.press("p")
  expect tab.texts(css("[aria-pressed=true]")) == ["Pond", "Play"]
  tab.click("Guide")
  expect tab.is_visible("Pause or play")
  tab.click("Close")
  expect not tab.is_visible("Pause or play")
}
