// Tests of the challenge, as it's played on the page.
import test_tabs { BrowserTab, css, wait }
import ./rules/session { Session }
import ./viewer { click_at, open_island, point_at }

with test_tabs

const invitation = "Take the challenge: feed the village for 13 years"

// The dock is a line taller in a challenge, so this window puts the picture in its usual place.
fn open_challenge(saved: Session = Session(:challenge)) -> BrowserTab {
  open_island(height: 793, save: saved.to_save())
}

fn standing(tab: BrowserTab) -> List<Text> { tab.texts(css(".standing p")) }

fn saved_in(tab: BrowserTab) -> Session {
  text = tab.stored(:local, "island") else panic("nothing is saved")
  Session.from_save(text) else panic("the save is unusable")
}

fn notices(tab: BrowserTab) -> List<Text> { tab.texts(css(".toast > span")) }

fn speed_of(tab: BrowserTab) -> Text { tab.texts(css("[aria-label=Time] [aria-pressed=true]"))[0] }

test "a first visit's invitation leads to the question, and a challenge begins paused" {
  set_time_limit(600s)
  tab = open_island()
  wait(1s)
  tab.click(invitation)
  expect tab.texts(css("dialog button")) == ["Cancel", "Free play", "Challenge"]
  wait(1s)
  tab.press("escape")
  tab.click("Pause")
  expect saved_in(tab).island.day == 6 and saved_in(tab).mode == :free and standing(tab) == []

  tab.click("Play")
  tab.click(invitation)
  tab.click("Challenge")
  wait(1s)
  expect speed_of(tab) == "Pause" and saved_in(tab) == Session(:challenge)
  expect standing(tab) == ["Year 1 of 13", "Barn 10, feast 30", "Hungry 0 of 3"]
  expect not tab.is_visible(invitation)

  tab.click("Start again")
  tab.click("Free play")
  expect standing(tab) == [] and speed_of(tab) == "Play" and saved_in(tab) == Session(:free_play)
}

test "a save with a basket too many gives way to a first visit" {
  set_time_limit(600s)
  tab = open_island(save: Session(:challenge).to_save().replace(`"baskets":10`, `"baskets":11`))
  expect notices(tab) == ["Your saved island couldn't be used, so this is a new one."]
  expect speed_of(tab) == "Play" and standing(tab) == [] and tab.is_visible(invitation)
}

test "a save from before there were challenges opens as free play, as it was" {
  set_time_limit(600s)
  tab = open_island(save: session.old_save())
  expect speed_of(tab) == "Pause" and standing(tab) == [] and notices(tab) == []
  tab.click("Cistern east of the maize")
  expect tab.is_visible("It holds 136,064 of 240,000 L.")

  // These waits end on days 153 and 154.
  tab.click("Play")
  for (time, shut) in [(5500ms, 0), (250ms, 1)] {
    wait(time)
    expect tab.count(css(".tag.salty")) == shut
  }

  tab.click("Cistern")
  for crop in ["melons", "bananas", "taro", "papayas"] {
    tab.click("Empty plot east of the {crop}")
  }

  expect saved_in(tab).island.plots.count(plot => plot == :cistern) == 5
}

fn barn(tab: BrowserTab) -> Text { tab.texts(css(".standing b"))[1] }

fn price(tab: BrowserTab) -> Text { tab.texts(css(".price"))[0] }

test "what the barn can't pay for is refused, with what's lacking, and nothing is refunded" {
  set_time_limit(600s)
  tab = open_challenge()
  for _ in 0..2 { click_at(tab, 58.5, 9.8) }
  expect notices(tab) == ["That can't be paid for. The barn lacks 1 basket."]
  tab.click("Well west of the papayas")
  expect tab.texts(css(".sliders b")) == ["2,400 L a day", "3 m"]
  expect tab.stored(:local, "island") == Session(:challenge).to_save()

  tab.click("Cistern")
  tab.click("Empty plot east of the taro")
  expect barn(tab) == "0" and saved_in(tab).island.plots[5] == :cistern
  tab.click("Pond")
  tab.click("Empty plot west of the maize")
  expect notices(tab)[0] == "That can't be paid for. The barn lacks 4 baskets."
  tab.click("Cistern east of the taro")
  tab.click("Remove")
  expect barn(tab) == "0" and tab.count(css(".vacant")) == 6
}

test "a building's price shows first, to a mouse, a finger and the keyboard" {
  set_time_limit(600s)
  tab = open_challenge()
  expect tab.texts(css(".toolbox .badge-price")) == ["4+1/m", "10", "4"]
  point_at(tab, 58.5, 9.8)
  expect tab.texts(css(".planned span")) == ["7 m", "11 baskets"]
  expect price(tab) == "A well of 7 m costs 11 baskets. The barn lacks 1 basket."
  tab.press("3")
  expect tab.texts(css(".planned span")) == ["4 baskets"]
  expect tab.texts(css(".vacant .badge-price")) == List.filled(6, Text("4"))

  tab.press("1")
  tab.hover("Guide")
  tab.focus("Empty plot east of the taro")
  expect tab.texts(css(".vacant .badge-price")) == List.filled(6, Text("8"))
  expect tab.attribute("Empty plot east of the taro", "data-tip")
    == "A well of 4 m costs 8 baskets."

  tab.finger_down(css("canvas"), 625.0, 301.0 + 70.0)
  expect price(tab) == "A well of 5 m costs 9 baskets." and barn(tab) == "10"
  tab.finger_up()
  expect tab.value("Depth") == "5" and barn(tab) == "1"
}
