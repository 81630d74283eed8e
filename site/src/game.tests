// Tests of the save, and of the questions that come before anything is lost.
import test_tabs { css, wait }
import ./player { invitation, west_well }
import ./rules/playing { pass, untouched }
import ./rules/session { old_save, opening_island }
import ./rules/well { Well }
import ./viewer { audited_line, notices, open_island, saved_in, speed_of, standing }

with test_tabs

test "a reload brings the island back paused, and it goes on as it would have" {
  set_time_limit(600s)
  tab = open_island()
  expect speed_of(tab) == "Play" and notices(tab) == []
  tab.click("Hurry")
  wait(5s)
  tab.click("Ledger")
  ledger = tab.texts(css(".account tr"))
  tab.reload()
  wait(2s)
  expect speed_of(tab) == "Pause"
  tab.click("Cistern east of the maize")
  expect tab.is_visible("It holds 136,064 of 240,000 L.")
  tab.click("Ledger")
  expect tab.texts(css(".account tr")) == ledger
  tab.click("Close")

  // These waits end on days 153, 154, 228 and 229.
  tab.click("Play")
  for (time, shut) in [(5500ms, 0), (250ms, 1), (12250ms, 1), (250ms, 0)] {
    wait(time)
    expect tab.count(css(".tag.salty")) == shut
  }

  tab.click("Pause")
  expect saved_in(tab).to_save() == untouched(:free_play, 229).to_save()
}

test "each kind of move is saved at once" {
  set_time_limit(600s)
  tab = open_island()
  tab.click(west_well)
  tab.type("Depth", "7")
  expect saved_in(tab).island.plots[4] is :well(raised) and raised.depth == 7
  tab.type("Pump", "300")
  expect saved_in(tab).island.plots[4] is :well(eased) and eased.rate == 300
  tab.click("Remove")
  expect saved_in(tab).island.plots[4] == :empty
  tab.click("Pond")
  tab.click("Empty plot west of the taro")
  expect saved_in(tab).island.plots[4] == :pond
}

test "it's saved every 30 days, on pausing, and when the page is hidden or left" {
  set_time_limit(600s)
  tab = open_island(save: untouched(:free_play, 1).to_save())

  // Six days pass in each frame, so none ends on the 30th.
  tab.click("Hurry")
  wait(1500ms)
  expect saved_in(tab).island.day == 30
  tab.press("p")
  expect saved_in(tab).island.day == 37
  tab.click("Play")
  wait(500ms)
  tab.hide()
  expect saved_in(tab).island.day == 40
  tab.show()
  wait(500ms)
  tab.reload()
  expect saved_in(tab).island.day == 43
  tab.click("Play")
  wait(500ms)
  tab.close()
  expect saved_in(open_island()).island.day == 46
}

test "a plot's rest goes on under a pond, and outlasts a reload" {
  set_time_limit(600s)
  var left = untouched(:free_play, 165)
  expect left.island.rests[4] == 64
  left.clear(4)
  left.build(4, :pond)
  pass(edit left, 20)
  tab = open_island(save: left.to_save())
  tab.click("Pond west of the taro")
  tab.click("Remove")
  expect tab.texts(css(".resting")) == ["44 days"]
  tab.reload()
  expect tab.texts(css(".resting")) == ["44 days"]

  tab.set_frame_rate(8)
  tab.click("Play")
  expect test_tabs.becomes_true(10s, () => tab.count(css(".resting")) == 0)
  tab.click("Empty plot west of the taro")
  expect saved_in(tab).island.day == 185 + 44
    and tab.texts(css(".tag[aria-pressed=true]")) == ["Idle"]
}

test "old notices aren't shown again, and new ones are" {
  set_time_limit(600s)
  var left = untouched(:free_play, 716)
  left.build(0, :well(Well(22, 0)))
  left.set_rate(0, 8000)
  left.pass_day()
  tab = open_island(save: left.to_save())
  wait(500ms)
  expect left.island.rests[0] == 75 and notices(tab) == []
  tab.click("Play")
  wait(500ms)
  expect notices(tab) == ["Year 2 gave {saved_in(tab).island.harvests[1]} of 40 baskets."]
}

test "in Hurry, a well's second shut-off notice replaces its first, and has its own five seconds" {
  set_time_limit(600s)
  tab = open_island()
  tab.click(west_well)
  tab.type("Depth", "22")
  tab.click("Hurry")
  wait(250ms)
  tab.type("Depth", "2")

  // It opens again on day 76.
  wait(3250ms)
  tab.type("Depth", "22")
  wait(250ms)
  tab.click("Pause")
  expect saved_in(tab).island.rests[4] == 70
  for time in [0s, 4s] {
    wait(time)
    expect notices(tab) == ["{west_well} shut off by salt."]
  }

  wait(2s)
  expect notices(tab) == []
}

test "a save with a litre too many, or that's cut off, gives way to the opening island" {
  set_time_limit(600s)
  text = untouched(:free_play, 400).to_save()
  (before, some(after)) = text.cut_text(`"litres":6000,`) else panic("no cell is just full")
  is_cut_off = each(false, true)
  tab = open_island(
    save: if is_cut_off {
      "{text.first_bytes(text.size / 2)}"
    } else {
      "{before}\"litres\":6001,{after}"
    }
  )
  expect notices(tab) == ["Your saved island couldn't be used, so this is a new one."]
  wait(500ms)
  tab.reload()
  expect saved_in(tab).to_save() == untouched(:free_play, 3).to_save() and notices(tab) == []
}

test "a save with a basket too many gives way to a first visit" {
  set_time_limit(600s)
  tab = open_island(save: Session(:challenge).to_save().replace(`"baskets":10`, `"baskets":11`))
  expect notices(tab) == ["Your saved island couldn't be used, so this is a new one."]
  expect speed_of(tab) == "Play" and standing(tab) == [] and tab.is_visible(invitation)
}

test "a save from before there were challenges opens as free play, as it was" {
  set_time_limit(600s)
  tab = open_island(save: old_save())
  expect speed_of(tab) == "Pause" and standing(tab) == [] and notices(tab) == []
  tab.click("Cistern east of the maize")
  expect tab.is_visible("It holds 136,064 of 240,000 L.")

  // These waits end on days 153 and 154.
  tab.click("Play")
  for (time, shut) in [(5500ms, 0), (250ms, 1)] {
    wait(time)
    expect tab.count(css(".tag.salty")) == shut
  }

  tab.click("Cistern")
  for crop in ["melons", "bananas", "taro", "papayas"] {
    tab.click("Empty plot east of the {crop}")
  }

  expect saved_in(tab).island.plots.count(plot => plot == :cistern) == 5
}

test "if the browser refuses to save, the game says so once, plays on, and saves when it can" {
  set_time_limit(600s)
  tab = open_island()
  tab.set_storage_full(true)
  tab.click("Hurry")
  wait(1500ms)
  expect notices(tab) == ["This browser wouldn't save your island."]
  tab.click("Dismiss")
  wait(1500ms)
  tab.click("Pause")
  expect notices(tab) == [] and tab.stored(:local, "island") is none
  tab.set_storage_full(false)
  tab.hide()
  expect saved_in(tab).island.day == 72
}

test "a second tab that's left paused doesn't undo what was built in the first" {
  set_time_limit(600s)
  first = open_island()
  if each(false, true) {
    wait(500ms)
    first.click("Pause")
  }

  second = open_island()
  second.click("Pause")
  first.click("Pond")
  first.click("Empty plot east of the taro")
  second.click(west_well)
  expect second.is_visible("Empty plot east of the taro")
  first.close()
  second.close()
  expect open_island().is_visible("Pond east of the taro")
}

test "when two tabs both play, the latest save wins, whole" {
  set_time_limit(600s)
  (first, second) = (open_island(), open_island())
  first.click("Hurry")
  first.click("Empty plot east of the taro")
  wait(1500ms)
  first.click("Pause")
  second.click("Pause")
  second.close()
  first.close()
  expect saved_in(open_island()).to_save() == untouched(:free_play, 9).to_save()
}

test "removing a cistern that holds water asks first, while time stands still" {
  set_time_limit(600s)
  tab = open_island()
  tab.click("Hurry")
  wait(2500ms)
  sea = audited_line(tab, "Gone to the sea")
  tab.press_in("Cistern east of the maize", "enter")
  for is_by_key in [false, true] {
    tab.click("Remove")
    expect tab.is_visible("Its 151,820 L would go to the sea.")
    wait(1s)
    if is_by_key { tab.press("escape") } else { tab.click("Cancel") }
    expect tab.is_visible("It holds 151,820 of 240,000 L.") and speed_of(tab) == "Hurry"
    expect audited_line(tab, "Gone to the sea") == sea
  }

  tab.click("Remove")
  tab.click("Remove it")
  expect audited_line(tab, "Gone to the sea") == (sea.0 + 151_820, sea.1)
  expect (saved_in(tab).island.day, saved_in(tab).island.plots[7]) == (60, :empty)
  wait(250ms)
  tab.click("Pause")
  expect saved_in(tab).island.day == 66
}

test "a well, or an empty cistern or pond, goes with no question" {
  set_time_limit(600s)
  tab = open_island()
  for name in [west_well, "Cistern east of the maize", "Pond west of the bananas"] {
    tab.click(name)
    tab.click("Remove")
    expect tab.count(css("dialog")) == 0 and not tab.is_visible(name)
  }
}

test "Start again asks first, and then the opening island plays in place of the saved one" {
  set_time_limit(600s)
  var left = untouched(:free_play, 900)
  left.build(0, :well(Well(22, 0)))
  left.pass_day()
  tab = open_island(save: left.to_save())
  tab.click("Hurry")
  tab.click("Start again")
  wait(1s)
  tab.click("Cancel")
  expect speed_of(tab) == "Hurry"
  tab.click("Pause")
  expect left.island.rests[0] == 75 and tab.stored(:local, "island") == left.to_save()
  expect tab.texts(css(".date")) == ["Year 3, dry season"]

  tab.click("Start again")
  tab.click("Free play")
  expect saved_in(tab).island == opening_island() and speed_of(tab) == "Play"
  viewer.draw(tab)
  expect [20.0, 26.5, 29.5].map(y => viewer.hue_at(tab, 62.0, y)) == [:aqua, :pink, :violet]
  expect notices(tab) == []
  tab.reload()
  expect tab.texts(css(".date")) == ["Year 1, rainy season"]
    and tab.count(css(".salty, .resting")) == 0
  expect saved_in(tab).to_save() == untouched(:free_play, 3).to_save()
}

test "Start again replaces another tab's save, even from an island that hasn't changed" {
  set_time_limit(600s)
  tab = open_island()
  tab.store(:local, "island", untouched(:free_play, 40).to_save())
  tab.click("Start again")
  tab.click("Free play")
  expect saved_in(tab).island == opening_island()
}
