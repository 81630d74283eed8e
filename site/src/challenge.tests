// Tests of the challenge, as it's played on the page.
import test_tabs { BrowserTab, css, wait }
import ./player { click_at, drag_through, east_well, invitation, point_at, slide_to, west_well }
import ./rules/playing { pass, untouched }
import ./rules/session { Session }
import ./viewer {
  barn, brightness_at, draw, notices, open_game, open_island, saved_in, speed_of, standing,
}

with test_tabs

test "a first visit's invitation leads to the question, and a challenge begins paused" {
  set_time_limit(600s)
  tab = open_island()
  wait(1s)
  tab.click(invitation)
  expect tab.texts(css("dialog button")) == ["Cancel", "Free play", "Challenge"]
  wait(1s)
  tab.press("escape")
  tab.click("Pause")
  expect saved_in(tab).island.day == 6 and saved_in(tab).mode == :free and standing(tab) == []

  tab.click("Play")
  tab.click(invitation)
  tab.click("Challenge")
  wait(1s)
  expect speed_of(tab) == "Pause" and saved_in(tab) == Session(:challenge)
  expect standing(tab) == ["Year 1 of 13", "Barn 10, feast 30", "Hungry 0 of 3"]
  expect not tab.is_visible(invitation)

  tab.click("Start again")
  tab.click("Free play")
  expect standing(tab) == [] and speed_of(tab) == "Play" and saved_in(tab) == Session(:free_play)
}

test "the first year in README.md goes as it says" {
  set_time_limit(600s)
  tab = open_island()
  tab.click("Start again")
  tab.click("Challenge")
  expect speed_of(tab) == "Pause" and barn(tab) == "10"
  tab.click(west_well)
  expect tab.is_visible("It spills 3,400 L a day into the sea.")
  tab.click("Match gardens")
  slide_to(tab, 6)
  expect tab.texts(css(".sliders b")) == ["4,600 L a day", "6 m"]
  tab.click("Pond")
  tab.click("Empty plot west of the melons")
  expect barn(tab) == "6"
  tab.click("Hurry")
  wait(15250ms)
  expect notices(tab)
    == ["Year 1 gave 40 baskets. The village feasted on 30, 4 spoiled, and the barn has 12."]
}

fn price(tab: BrowserTab) -> Text { tab.texts(css(".price"))[0] }

test "what the barn can't pay for is refused, with what's lacking, and nothing is refunded" {
  set_time_limit(600s)
  tab = open_game(Session(:challenge))
  for _ in 0..2 { click_at(tab, 58.5, 9.8) }
  expect notices(tab) == ["That can't be paid for. The barn lacks 1 basket."]
  tab.click(east_well)
  expect tab.texts(css(".sliders b")) == ["2,400 L a day", "3 m"]
  expect tab.stored(:local, "island") == Session(:challenge).to_save()

  tab.click("Cistern")
  tab.click("Empty plot east of the taro")
  expect barn(tab) == "0" and saved_in(tab).island.plots[5] == :cistern
  tab.click("Pond")
  tab.click("Empty plot west of the maize")
  expect notices(tab)[0] == "That can't be paid for. The barn lacks 4 baskets."
  tab.click("Cistern east of the taro")
  tab.click("Remove")
  expect barn(tab) == "0" and tab.count(css(".vacant")) == 6
}

test "a building's price shows first, to a mouse, a finger and the keyboard" {
  set_time_limit(600s)
  tab = open_game(Session(:challenge))
  expect tab.texts(css(".toolbox .badge-price")) == ["4+1/m", "10", "4"]
  point_at(tab, 58.5, 9.8)
  expect tab.texts(css(".planned span")) == ["7 m", "11 baskets"]
  expect price(tab) == "A well of 7 m costs 11 baskets. The barn lacks 1 basket."
  tab.press("3")
  expect tab.texts(css(".planned span")) == ["4 baskets"]
  expect tab.texts(css(".vacant .badge-price")) == List.filled(6, Text("4"))

  tab.press("1")
  tab.hover("Guide")
  tab.focus("Empty plot east of the taro")
  expect tab.texts(css(".vacant .badge-price")) == List.filled(6, Text("8"))
  expect tab.attribute("Empty plot east of the taro", "data-tip")
    == "A well of 4 m costs 8 baskets."

  tab.finger_down(css("canvas"), 625.0, 301.0 + 70.0)
  expect price(tab) == "A well of 5 m costs 9 baskets." and barn(tab) == "10"
  tab.finger_up()
  expect tab.value("Depth") == "5" and barn(tab) == "1"
}

fn depth_in(tab: BrowserTab) -> Int {
  :well(well) = saved_in(tab).island.plots[4] else panic("the western well has gone")
  well.depth
}

test "only new depth is paid for, when the well is let go" {
  set_time_limit(600s)
  tab = open_game(Session(:challenge))
  for (depth, left) in [(6, "10"), (11, "10"), (14, "7"), (5, "7")] {
    slide_to(tab, depth)
    expect (depth_in(tab), barn(tab)) == (depth, left)
  }

  tab.reload()
  slide_to(tab, 14)
  expect (depth_in(tab), barn(tab)) == (14, "7")
  expect price(tab) == "Free down to 14 m, and 1 basket for each metre below."

  drag_through(tab, [14, 22])
  expect tab.texts(css(".planned span")) == ["22 m", "8 baskets"]
  expect price(tab) == "Going to 22 m costs 8 baskets. The barn lacks 1 basket."
  point_at(tab, 46.5, 15.0 * 1.4)
  expect (depth_in(tab), barn(tab), price(tab)) == (14, "7", "Going to 15 m costs 1 basket.")
  tab.pointer_up()
  expect (depth_in(tab), barn(tab), notices(tab)) == (15, "6", [])

  drag_through(tab, [15, 22])
  tab.pointer_up()
  expect notices(tab) == ["That can't be paid for. The barn lacks 1 basket."]
  expect (depth_in(tab), barn(tab), tab.value("Depth")) == (15, "6", "15")
}

test "a well that's held in the brine goes on pumping at its old depth" {
  set_time_limit(600s)
  tab = open_game(Session(:challenge))
  drag_through(tab, [11, 21])
  tab.press("p")
  wait(1s)
  tab.press("p")
  expect tab.value("Depth") == "21"
    and saved_in(tab).to_save() == untouched(:challenge, 6).to_save()
}

test "the slider previews under a mouse, a key or a finger, and pays once when that's let go" {
  set_time_limit(600s)
  tab = open_game(Session(:challenge))
  tab.click(west_well)
  slider = tab.bounding_box("Depth")
  (middle, level) = (slider.width / 2.0, slider.height / 2.0)
  tab.point_at("Depth", middle, level)
  tab.pointer_down()
  tab.point_at("Depth", slider.width - 1.0, level)
  expect price(tab) == "Going to 22 m costs 11 baskets. The barn lacks 1 basket."
  tab.pointer_up()
  expect (depth_in(tab), barn(tab), tab.value("Depth")) == (11, "10", "11")
  expect notices(tab) == ["That can't be paid for. The barn lacks 1 basket."]

  tab.point_at("Depth", 1.0, level)
  tab.pointer_down()
  tab.point_at("Depth", middle, level)
  expect (depth_in(tab), price(tab)) == (11, "Going to 12 m costs 1 basket.")
  tab.pointer_up()
  expect (depth_in(tab), barn(tab)) == (12, "9")

  tab.key_down("right")
  tab.key_repeat("right")
  expect (depth_in(tab), price(tab)) == (12, "Going to 14 m costs 2 baskets.")
  tab.key_up("right")
  expect (depth_in(tab), barn(tab)) == (14, "7")

  tab.finger_down("Depth", middle + 0.1 * slider.width, level)
  tab.finger_move("Depth", slider.width * 0.735, level)
  expect (depth_in(tab), price(tab)) == (14, "Going to 17 m costs 3 baskets.")
  tab.finger_move("Depth", 1.0, level)
  tab.finger_up()
  expect (depth_in(tab), barn(tab)) == (2, "7")

  tab.key_down("right")
  tab.press("escape")
  tab.key_up("right")
  expect (depth_in(tab), barn(tab), tab.count(css(".planned"))) == (2, "7", 0)
}

test "a drag that's interrupted costs nothing" {
  set_time_limit(600s)
  tab = open_game(Session(:challenge))
  tab.finger_down(css("canvas"), 505.0, 400.0)
  tab.finger_move(css("canvas"), 505.0, 442.0)
  expect price(tab) == "Going to 14 m costs 3 baskets."
  if each(false, true) {
    tab.cancel_touch()
  } else {
    tab.finger_down(css("canvas"), 600.0, 400.0, finger: 2)
    tab.finger_up()
    tab.finger_up(finger: 2)
  }

  expect (depth_in(tab), barn(tab), tab.value("Depth")) == (11, "10", "11")
}

test "a well that's sunk in a shut one's place is paid for afresh, and serves its rest" {
  set_time_limit(600s)
  tab = open_game(untouched(:challenge, 165))
  expect barn(tab) == "27"
  tab.click(west_well)
  tab.click("Remove")
  click_at(tab, 46.5, 8.4)
  expect barn(tab) == "17" and tab.is_visible("Shut off by salt. It rests for 64 more days.")
  slide_to(tab, 8)
  expect barn(tab) == "15"
}

test "a resting plot's tip gives the price of the tool in hand, and then the rest" {
  set_time_limit(600s)
  tab = open_island(width: 1280, height: 720, save: untouched(:challenge, 165).to_save())
  tab.click(west_well)
  tab.click("Remove")
  rest = "This plot is resting. A well here would stay shut for 64 more days."
  expect tab.attribute(css(".resting"), "data-tip") == "A well of 4 m costs 8 baskets. {rest}"
  tab.click("Pond")
  expect tab.attribute(css(".resting"), "data-tip") == "A pond costs 4 baskets. {rest}"
}

// The cells of each row of one of the Record's tables.
fn rows(tab: BrowserTab, title: Str, width: Int) -> List<Text> {
  tab.texts(css("table[aria-label={title}] tbody tr > *")).chunks(width).map(row => row.join("|"))
}

test "the year's notice and the Record tell of the feast, and of what spoiled" {
  set_time_limit(600s)
  var left = Session(:challenge)
  left.set_depth(4, 6)
  left.set_rate(4, 4600)
  left.build(0, :pond)
  pass(edit left, 359)
  tab = open_game(left)
  tab.click("Record")
  expect tab.has_text(css(".book"), "No year has ended yet.")
  tab.click("Close")
  tab.click("Play")
  wait(250ms)
  expect notices(tab)
    == ["Year 1 gave 40 baskets. The village feasted on 30, 4 spoiled, and the barn has 12."]
  expect standing(tab) == ["Year 2 of 13", "Barn 12, feast 30", "Hungry 0 of 3"]
  tab.click("Record")
  expect tab.texts(css(".years th[scope=col]")) == [
    "Year", "Picked", "Spent", "Eaten", "Spoiled", "Left", "Hungry", "Year", "Weather",
    "Shut-offs", "Sweet water",
  ]
  expect rows(tab, "Baskets", 7) == ["1|40|4|30|4|12|No"]
}

test "a hungry year is told as one, and the feast grows in year 5" {
  set_time_limit(600s)
  tab = open_game(untouched(:challenge, 4 * 360 - 1))
  expect standing(tab)[0] == "Year 4 of 13" and standing(tab)[1].ends_with(", feast 30")
  tab.click("Play")
  wait(250ms)
  expect notices(tab) == [
    "Year 4 gave 26 baskets. A hungry year: the village ate 26 of 30, 0 spoiled, and the barn has 0.",
  ]
  expect standing(tab) == ["Year 5 of 13", "Barn 0, feast 33", "Hungry 2 of 3"]
}

fn ledger(tab: BrowserTab) -> List<Text> {
  tab.click("Ledger")
  lines = tab.texts(css(".account tr"))
  tab.click("Close")
  lines
}

test "an untouched challenge stops on day 1,800 in Hurry, shows its result, and can be carried on" {
  set_time_limit(600s)

  // Six days pass in each frame, so none would end on the last day.
  tab = open_game(untouched(:challenge, 1791))
  tab.click("Hurry")
  wait(1s)
  ended = untouched(:challenge, 1800).to_save()
  for _ in 0..2 {
    expect tab.stored(:local, "island") == ended
    expect tab.texts(css(".result :is(h3, p)"))
      == ["The challenge is lost", "Year 5 was the village's third hungry year."]
    expect rows(tab, "Baskets", 7) == [
      "1|28|0|30|0|8|No", "2|25|0|30|0|3|No", "3|20|0|23|0|0|Yes", "4|26|0|26|0|0|Yes",
      "5|26|0|26|0|0|Yes",
    ]
    expect rows(tab, "Water", 4) == [
      "1|Ordinary|2|5.4 million L", "2|Ordinary|3|5.6 million L", "3|Dry|4|4.6 million L",
      "4|Wet|2|5.9 million L", "5|Stormy|2|6.3 million L",
    ]
    expect tab.texts(css(".chart g text")) == ["5.4", "5.6", "4.6", "5.9", "6.3"]
    tab.reload()
  }

  bars = tab.bounding_boxes(css(".chart rect"))
  expect (bars[2].height / bars[4].height - 4.6 / 6.3).abs() < 0.02
  tab.click("Close")
  expect standing(tab) == ["Year 5 of 13", "Barn 0, feast 33", "Hungry 3 of 3"]
  expect tab.texts(css(".date")) == ["Year 5, rainy season"]
  lines = ledger(tab)
  tab.press("h")
  drag_through(tab, [11, 5])
  tab.pointer_up()
  click_at(tab, 58.5, 4.0)
  tab.click(west_well)
  wait(500ms)
  for control in ["Hurry", "Depth", "Pump", "Match gardens", "Remove"] {
    expect tab.is_disabled(control)
  }

  expect speed_of(tab) == "Pause" and tab.stored(:local, "island") == ended

  tab.click("Record")
  tab.click("Carry on in free play")
  expect ledger(tab) == lines
  tab.click("Cistern")
  tab.click("Empty plot east of the taro")
  expect tab.is_visible("Cistern east of the taro") and tab.count(css(".badge-price")) == 0
  tab.click("Play")
  wait(500ms)
  tab.reload()
  expect saved_in(tab).island.day == 1803 and tab.count(css("dialog")) == 0
  tab.click("Record")
  expect rows(tab, "Baskets", 7).size == 5 and tab.texts(css(".result button")) == []
}

test "a well that's still held when the challenge ends is dropped" {
  set_time_limit(600s)
  tab = open_game(untouched(:challenge, 1799))
  tab.click("Play")
  if each(false, true) {
    drag_through(tab, [11, 14])
  } else {
    tab.click(west_well)
    tab.focus("Depth")
    tab.key_down("right")
  }

  expect tab.count(css(".planned")) == 1
  wait(250ms)
  expect tab.count(css(".planned")) == 0
  tab.press_in("Carry on in free play", "enter")
  point_at(tab, 46.5, 4.0)
  expect depth_in(tab) == 11 and tab.value("Depth") == "11"
}

test "the last feast wins its stars, and a new challenge asks first" {
  set_time_limit(600s)
  var left = session.eased()
  pass(edit left, 13 * 360 - 1)
  tab = open_game(left)
  tab.click("Play")
  wait(500ms)
  expect tab.texts(css(".result :is(h3, p)"))
    == ["Won with 1 star", "The village came through 13 years, with 2 hungry years."]
  expect tab.count(css(".stars .earned")) == 1 and rows(tab, "Baskets", 7).size == 13
  expect standing(tab) == ["Year 13 of 13", "Barn 0, feast 35", "Hungry 2 of 3"]

  tab.click("New challenge")
  tab.click("Cancel")
  expect saved_in(tab).island.day == 13 * 360
  tab.click("New challenge")
  tab.click("Start it")
  wait(500ms)
  expect saved_in(tab) == Session(:challenge) and tab.count(css("dialog")) == 0
  expect standing(tab)[0] == "Year 1 of 13" and speed_of(tab) == "Pause"
}

// Whether each of these places on the barn's shelves, which hold nine each, has a basket.
fn shelved(tab: BrowserTab, places: [Int]) -> List<Bool> {
  places.map(place => {
    brightness_at(tab, 52.0 + F64(place % 9 - 4) * 0.62, -10.32 - F64(place / 9) * 0.7) > 90
  })
}

test "the barn is seen to fill and to empty, and the village to feast and to go hungry" {
  set_time_limit(600s)
  (day, had, left, is_hungry) = each((359, 38, 8, false), (1079, 23, 0, true))
  tab = open_game(untouched(:challenge, day))

  // These are in a flag over the huts, and in the bubble of the gardener of the papayas.
  draw(tab)
  expect barn(tab) == "{had}" and shelved(tab, [0, had - 1, had]) == [true, true, false]
  expect viewer.hue_at(tab, 64.15, -11.4) != :red and brightness_at(tab, 85.2, -7.6) < 200
  tab.click("Play")
  wait(250ms)
  tab.click("Pause")
  draw(tab)
  expect shelved(tab, [0, 7, 8]) == [left > 0, left > 7, false]
  expect (viewer.hue_at(tab, 64.15, -11.4) == :red) == not is_hungry
  expect (brightness_at(tab, 85.2, -7.6) > 200) == is_hungry
}

test "the Guide explains the challenge" {
  set_time_limit(600s)
  tab = open_game(Session(:challenge))
  tab.click("Guide")
  for words in [
    "begins with 10 baskets",
    "A pond costs 4 baskets, a cistern 10, and a well 4 plus 1 for each metre.",
    "eats 30 baskets in years 1 to 4, 33 in years 5 to 8, and 35 after that.",
    "any over 12 spoil",
    "The third hungry year loses",
  ] {
    expect tab.has_text(css(".book"), words)
  }
}
