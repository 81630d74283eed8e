// Tests of the challenge, as it's played on the page.
import test_tabs { BrowserTab, css, wait }
import ./rules/session { Session }
import ./viewer { open_island }

with test_tabs

const invitation = "Take the challenge: feed the village for 13 years"

fn open_challenge(width: Int = 1120, height: Int = 773) -> BrowserTab {
  open_island(width: width, height: height, save: Session(:challenge).to_save())
}

fn standing(tab: BrowserTab) -> List<Text> { tab.texts(css(".standing p")) }

fn saved_in(tab: BrowserTab) -> Session {
  text = tab.stored(:local, "island") else panic("nothing is saved")
  Session.from_save(text) else panic("the save is unusable")
}

fn notices(tab: BrowserTab) -> List<Text> { tab.texts(css(".toast > span")) }

fn speed_of(tab: BrowserTab) -> Text { tab.texts(css("[aria-label=Time] [aria-pressed=true]"))[0] }

test "a first visit's invitation leads to the question, and a challenge begins paused" {
  set_time_limit(600s)
  tab = open_island()
  wait(1s)
  tab.click(invitation)
  expect tab.texts(css("dialog button")) == ["Cancel", "Free play", "Challenge"]
  wait(1s)
  tab.press("escape")
  tab.click("Pause")
  expect saved_in(tab).island.day == 6 and saved_in(tab).mode == :free and standing(tab) == []

  tab.click("Play")
  tab.click(invitation)
  tab.click("Challenge")
  wait(1s)
  expect speed_of(tab) == "Pause" and saved_in(tab) == Session(:challenge)
  expect standing(tab) == ["Year 1 of 13", "Barn 10, feast 30", "Hungry 0 of 3"]
  expect not tab.is_visible(invitation)

  tab.click("Start again")
  tab.click("Free play")
  expect standing(tab) == [] and speed_of(tab) == "Play" and saved_in(tab) == Session(:free_play)
}

test "a save with a basket too many gives way to a first visit" {
  set_time_limit(600s)
  tab = open_island(save: Session(:challenge).to_save().replace(`"baskets":10`, `"baskets":11`))
  expect notices(tab) == ["Your saved island couldn't be used, so this is a new one."]
  expect speed_of(tab) == "Play" and standing(tab) == [] and tab.is_visible(invitation)
}

test "a save from before there were challenges opens as free play, as it was" {
  set_time_limit(600s)
  tab = open_island(save: session.old_save())
  expect speed_of(tab) == "Pause" and standing(tab) == [] and notices(tab) == []
  tab.click("Cistern east of the maize")
  expect tab.is_visible("It holds 136,064 of 240,000 L.")

  // These waits end on days 153 and 154.
  tab.click("Play")
  for (time, shut) in [(5500ms, 0), (250ms, 1)] {
    wait(time)
    expect tab.count(css(".tag.salty")) == shut
  }

  tab.click("Cistern")
  for crop in ["melons", "bananas", "taro", "papayas"] {
    tab.click("Empty plot east of the {crop}")
  }

  expect saved_in(tab).island.plots.count(plot => plot == :cistern) == 5
}
